// The title, the state of the tide, and the colony's tally.
import ./session
import ./words

pub view Masthead() {
  live tide = session.world.tide.state()
  live hatched = session.world.fathers.sum(father => father.nest.hatched)
  live lost = session.world.fathers.sum(father => father.nest.lost)

  <header class="masthead glass">
    <h1>"Mouthfuls of Air"</h1>
    <p class="tide">"Tide {words.tide_title(session.world.tide.number)}: {@tide.label}"</p>
    <p class="tally">"{@hatched.with_commas()} hatched, {@lost.with_commas()} lost"</p>
  </header>
}
