// The page: a canvas that fills the window, with the controls laid over it.
import widgets/shortcuts
import widgets/toasts
import widgets/tooltips
import ./page/card { Card }
import ./page/help { Help, Hint }
import ./page/masthead { Masthead }
import ./page/session
import ./page/stage { Stage }
import ./page/tags { Tags }
import ./page/toolbar { Toolbar }

view Page() {
  var listener = shortcuts.Listener()

  <main
    class="dark"
    on.keydown={
      if @listener.press(event, toolbar.commands) is some(action) {
        toolbar.run(action)
      } else {
        stage.steer(event)
      }
    }
  >
    <Stage/>
    if session.has_gpu == false {
      <p class="notice glass">"This page needs WebGPU."</p>
    } else {
      <Masthead/>
      <Toolbar/>
      <Tags/>
      <Hint/>
      if session.watched is some(index) {
        <Card father={session.world.fathers[index]} on.close={session.watch(none)}/>
      }
    }
    if toolbar.shows_help { <Help on.close={toolbar.close_help()}/> }
    <toasts.ToastList/>
    <tooltips.Tooltips/>
  </main>
}
