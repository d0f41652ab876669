// The page: a canvas that fills the window, with the controls laid over it.
import widgets/shortcuts
import widgets/toasts
import widgets/tooltips
import ./life/world { World }
import ./page/card { Card }
import ./page/frames
import ./page/help { Help, Hint }
import ./page/masthead { Masthead }
import ./page/session
import ./page/stage { Stage }
import ./page/tags { Tags }
import ./page/tide_table { TideTable }
import ./page/toolbar { Toolbar }
import ./rules/chamber { Chamber }
import ./rules/nest { Nest }

// The world's claims are about its methods, so no handler may reach a nest by any other way.
claim never uses Chamber.deliver_mouthful except [World.new, World.step]
claim never uses Chamber.release_oxygen except [World.step]
claim never uses Nest.lay except [World.new, World.step]

// Nothing is saved.
claim never uses Storage

view Page() {
  var listener = shortcuts.Listener()

  <main
    class="dark"
    on.keydown={
      if @listener.press(event, toolbar.commands) is some(action) {
        toolbar.run(action)
      } else {
        stage.steer(event)
      }
    }
    on.wheel={stage.keep_page_size(event)}
  >
    <Stage/>
    if frames.has_gpu == false {
      <p class="notice glass">"This page needs WebGPU."</p>
    } else {
      <Masthead/>
      <Toolbar/>
      <Tags/>
      <Hint/>
      <div class="panels">
        if toolbar.shows_tide_table { <TideTable/> }
        if session.watched is some(index) {
          <Card
            father={session.world.fathers[index]}
            ground={session.world.flats}
            tide={session.world.tide}
            on.toss={session.toss_worm()}
            on.close={session.watch(none)}
          />
        }
      </div>
    }
    if toolbar.shows_help { <Help on.close={toolbar.close_help()}/> }
    <toasts.ToastList/>
    <tooltips.Tooltips/>
  </main>
}
