// A name tag under each burrow, which says what its father is doing and opens his card.
import shading { vec2 }
import ./session
import ./stage
import ./words

// The tags hang just below the deepest bend.
const tag_y: F32 = 41.5

// A tag keeps within this width, which is a little less than the distance between burrows.
const tag_width: F32 = 28.5

// The nav fills the window, as the canvas does. If it heard presses as well as moves, it would
// capture the pointer, and take the tags' clicks.
pub view Tags() {
  <nav
    class="tags"
    aria-label="Fathers"
    on.pointermove={stage.move_on_name(event)}
    on.pointerup={stage.leave_name(event)}
    on.pointercancel={stage.leave_name(event)}
    on.wheel.prevent={stage.turn_wheel(event)}
  >
    for index, father in session.world.fathers key index {
      spot = session.camera.spot_of(vec2(father.burrow.bend_center().x, tag_y))
      <button
        type="button"
        class="plain tag {father.duty.name}"
        class.in-danger={father.nest.is_in_danger()}
        aria-label={father.name}
        aria-pressed={session.watched == index}
        style.left="{F64(spot.x * 100).round_to(2)}%"
        style.top="{F64(spot.y * 100).round_to(2)}%"
        style.max-width="{F64(tag_width / session.camera.view().size.x * 100).round_to(2)}%"
        on.pointerdown={stage.press_name(event)}
        on.click={session.watch(if session.watched == index { none } else { index })}
      >
        <strong>{father.name}</strong>
        <small>{words.activity(father)}</small>
      </button>
    }
  </nav>
}
