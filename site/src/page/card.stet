// All that one father knows, how he has spent his time, and what's coming to him.
import icons { Icon }
import ../life/father { Father, Timesheet, full_belly }
import ../life/flats { Flats }
import ../rules/brood { ripe_age }
import ../rules/chamber { Chamber }
import ../rules/forecast
import ../rules/memory { Memory }
import ../rules/tide { Tide }
import ./words { mouthfuls, seconds }

pub view Card(father: Father, ground: Flats, tide: Tide, on.toss, on.close) {
  (oxygen, need, goal) = (father.nest.chamber.oxygen, father.need(), father.oxygen_goal())

  <aside
    class="father-card glass"
    class.has-worm={father.has_worm()}
    aria-label="About {father.name}"
  >
    <header>
      <div>
        <h2>{father.name}</h2>
        <span class.in-danger={father.nest.is_in_danger()}>{words.activity(father)}</span>
      </div>
      <button
        type="button"
        class="toss"
        disabled={not father.can_receive_worm()}
        on.click={on.toss()}
      >
        <Icon name={icons.worm}/>
        "Toss him a worm"
      </button>
      <button type="button" class="ghost icon small" aria-label="Close" on.click={on.close()}>
        <Icon name={icons.x}/>
      </button>
    </header>
    <dl>
      <Fact label="Brood" text={words.describe(father.nest.brood)}>
        <Bar kind="ripeness" part={father.nest.brood.age} whole={ripe_age}/>
      </Fact>
      <Fact label="Oxygen" text={words.store(father)}>
        <Bar kind="stocking" part={oxygen} whole={max(oxygen, goal)} steps={1000}/>
        <Bar kind="lacking" part={max(need - oxygen, 0)} whole={need}/>
      </Fact>
      <Fact label="Belly" text="{father.belly * 100 / full_belly}% full">
        <Bar kind="feeding" part={father.belly} whole={full_belly}/>
      </Fact>
      <LowTide timesheet={father.timesheet}/>
      <Tides memory={father.memory}/>
      <Books chamber={father.nest.chamber}/>
      <dt>"Sea"</dt>
      <dd>{words.sea(forecast.outlook(tide, father.burrow.door_height(ground)))}</dd>
      if father.nest.air_lasts() is some(ticks) {
        <dt>"Air"</dt>
        <dd>"Lasts {seconds(ticks)}"</dd>
      }
    </dl>
  </aside>
}

// The children are the parts of a bar, which goes under the text.
view Fact(label: Str, text: Str, children: view()) {
  <dt>{label}</dt>
  <dd>{text}<div class="bar">children()</div></dd>
}

// Its length is rounded down to one of this many steps.
view Bar(kind: Literal, part: Int, whole: Int, steps: Int = 100) {
  <span class={kind} style.width="{F64(part * steps / max(whole, 1)) * 100.0 / F64(steps)}%"></span>
}

view LowTide(timesheet: Timesheet) {
  (air, food, door) = (timesheet.stocking, timesheet.feeding, timesheet.defending)

  <Fact
    label="Low tide"
    text="{seconds(air)} on air, {seconds(food)} on food, {seconds(door)} on defense"
  >
    <Bar kind="stocking" part={air} whole={air + food + door}/>
    <Bar kind="feeding" part={food} whole={air + food + door}/>
    <Bar kind="defending" part={door} whole={air + food + door}/>
  </Fact>
}

view Tides(memory: Memory) {
  <dt>"Memory"</dt>
  <dd>"Shut in for {memory.tides.map(tide => seconds(tide)).join(", ")}"</dd>
}

view Books(chamber: Chamber) {
  <dt>"In all"</dt>
  <dd>
    "{chamber.mouthfuls} carried, {mouthfuls(chamber.used)} used, {mouthfuls(chamber.released)} released"
  </dd>
}
