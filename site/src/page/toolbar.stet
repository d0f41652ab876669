// The toolbar's buttons, and the keys that go with them.
import icons { Icon }
import widgets/shortcuts { Command }
import ../rules/clock { second }
import ../rules/tide { longest_delay }
import ./session
import ./tools { Tool }

pub type Action =
  | choose(Tool)
  | delay_ebb
  | tide_table
  | hurry
  | pause
  | use_tool
  | toss_worm
  | help

pub const commands: List<Command<Action>> = [
  Command { id: Action.choose(:startle), label: "Startle", keys: "s" },
  Command { id: Action.choose(:pile), label: "Pile mud", keys: "m" },
  Command { id: Action.choose(:dig), label: "Dig", keys: "d" },
  Command { id: Action.delay_ebb, label: "Delay the ebb", keys: "e" },
  Command { id: Action.tide_table, label: "Tide table", keys: "t" },
  Command { id: Action.hurry, label: "Hurry", keys: "h" },
  Command { id: Action.pause, label: "Pause", keys: "p" },
  Command { id: Action.use_tool, label: "Use the tool at the chosen father's door", keys: "u" },
  Command { id: Action.toss_worm, label: "Toss the chosen father a worm", keys: "w" },
  Command { id: Action.help, label: "Help", keys: "?" },
]

pub var shows_help = false
pub var shows_tide_table = false

pub fn close_help() { @shows_help = false }

pub fn run(action: Action) {
  match action {
    :choose(tool) => tools.choose(tool)
    :delay_ebb => session.delay_ebb()
    :tide_table => @shows_tide_table = not @shows_tide_table
    :hurry => session.toggle_pace(:hurried)
    :pause => session.toggle_pace(:paused)
    :use_tool => tools.use_at_door()
    :toss_worm => session.toss_worm()
    :help => @shows_help = true
  }
}

pub view Toolbar() {
  live delay = session.world.tide.delay
  live delay_seconds = @delay.ceil_div(second)

  <div class="toolbar glass">
    <div class="segmented" role="group" aria-label="Tool">
      <Control
        action={:choose(:startle)}
        is_on={tools.chosen == :startle}
        tip="Tap the flats to scatter the crowd"
      >
        <Icon name={icons.pointer}/>
      </Control>
      <Control
        action={:choose(:pile)}
        is_on={tools.chosen == :pile}
        tip="A higher door stays open for longer"
      >
        <Icon name={icons.mountain}/>
      </Control>
      <Control
        action={:choose(:dig)}
        is_on={tools.chosen == :dig}
        tip="A lower door is covered sooner"
      >
        <Icon name={icons.shovel}/>
      </Control>
    </div>
    <div class="delay">
      <Control
        action={:delay_ebb}
        tip="Hold the sea at high water for 15 seconds more"
        disabled={@delay == longest_delay}
      >
        <Icon name={icons.moon}/>
      </Control>
      if @delay > 0 { <output class="badge warning">"+{@delay_seconds} s"</output> }
    </div>
    <Control
      class="table-toggle"
      action={:tide_table}
      is_on={@shows_tide_table}
      tip="See how long each door will be covered"
    >
      <Icon name={icons.calendar_clock}/>
    </Control>
    <Control class="wordless" action={:hurry} is_on={session.pace == :hurried} tip="Hurry">
      <Icon name={icons.fast_forward}/>
    </Control>
    <Control class="wordless" action={:pause} is_on={session.pace == :paused} tip="Pause">
      <Icon name={icons.pause}/>
    </Control>
    <Control class="wordless" action={:help} tip="Help"><Icon name={icons.info}/></Control>
  </div>
}

// A button with a command's label and keys. Its child is its icon.
view Control(action: Action, tip: Str, is_on: Bool? = none, children: view(), ...button) {
  command = commands.first_where(each => each.id == action) else return
  <button
    type="button"
    class="ghost"
    aria-label={command.label}
    aria-pressed={is_on}
    data-tip={tip}
    data-tip-keys={command.keys.upper_ascii()}
    on.click={run(action)}
    ...
  >
    children()
    <span>{command.label}</span>
  </button>
}
