// A first hint, and the page's help.
import widgets/dialog { Dialog }
import widgets/shortcuts
import ./toolbar

// Shows for the first moments, and then leaves the picture alone.
pub view Hint() {
  var is_showing = true

  task fade {
    await sleep(16s)
    @is_showing = false
  }

  if @is_showing {
    <p class="hint">
      "Each father must fill his nursery with air before the sea covers his door. Tap a burrow to meet one."
    </p>
  }
}

pub view Help(on.close) {
  <Dialog class="help" aria-label="Help" on.close={on.close()}>
    // The focus begins here, or a short window would open the help at its end.
    <h2 tabindex="-1" autofocus>"Mouthfuls of Air"</h2>
    <p>
      "Mudskippers bury their eggs in mud that has no oxygen, so each father carries air down to them by mouth. "
      "He judges their need from the last four tides, and won't eat until he has met it. "
      "When the eggs are ripe he lets the air out, and the fry swim away on the tide."
    </p>
    <p>
      "A silver bead is a mouthful in store, and an amber ring is one that he still lacks. "
      "A pocket dims as its oxygen is used, and leaks while a crab picks at the door."
    </p>
    <p>
      "In every eight tides, two springs come higher and stay longer, and two neaps may miss a door altogether. "
      "The dashed line marks the coming high water."
    </p>
    <ul>
      <li>
        <strong>"The tide table"</strong>
        " gives the seconds for which each tide has yet to cover each door, or a dash for none. "
        "▲ marks a time that's longer than that father expects, and he can't see it coming. "
        "While his door is covered, this tide is marked if the time for which he has been shut in, plus the time that's left, is longer than he expects. "
        "He stops counting at two minutes. "
        "The table goes by the mud as it stands, and any delay that you've asked for."
      </li>
      <li>
        <strong>"Delay the ebb"</strong>
        " to outlast their stores, and see how they prepare next time."
      </li>
      <li>
        <strong>"Pile mud"</strong>
        " under a door to keep it open longer, at the neighbors' expense."
      </li>
      <li>
        <strong>"Startle"</strong>" a crab away, but a father who's near will drop his mouthful."
      </li>
      <li>
        <strong>"Toss him a worm"</strong>
        " from his card, to fill half his belly. He'll see to his eggs' air first, and the sea washes it away."
      </li>
      <li>
        <strong>"Scroll or pinch"</strong>
        " to look closer. The arrow keys, + and − move the view too."
      </li>
    </ul>
    <shortcuts.Sheet commands={toolbar.commands}/>
    <footer>
      <button type="button" class="primary" on.click={on.close()}>"Back to the flats"</button>
    </footer>
  </Dialog>
}
