// Tells the viewer of hatchings, and of eggs that have run out of oxygen.
import widgets/toasts
import ../life/father { Father }
import ../rules/nest { Nest }
import ./words

// `before` has each father's nest as it was a step ago.
pub fn announce(before: [Nest], fathers: [Father]) {
  for host, father in fathers {
    news = words.news(before[host], father) else continue
    toasts.show(news.text, kind: if news.is_good { :success } else { :warning })
  }
}
