// A name tag under each burrow, which says what its father is doing and opens his card.
import shading { vec2 }
import ./session
import ./words

// The tags hang just below the deepest bend.
const tag_y: F32 = 41.5

// A tag keeps within this width, which is a little less than the distance between burrows.
const tag_width: F32 = 28.5

pub view Tags() {
  <nav class="tags" aria-label="Fathers">
    for index, father in session.world.fathers key index {
      spot = session.camera.spot_of(vec2(father.burrow.bend_center().x, tag_y))
      <button
        type="button"
        class="plain tag {father.duty.name}"
        class.in-danger={father.nest.is_in_danger()}
        aria-label={father.name}
        aria-pressed={session.watched == index}
        style.left="{F64(spot.x * 100).round_to(2)}%"
        style.top="{F64(spot.y * 100).round_to(2)}%"
        style.max-width="{F64(tag_width / session.camera.view().size.x * 100).round_to(2)}%"
        on.click={session.watch(if session.watched == index { none } else { index })}
      >
        <strong>{father.name}</strong>
        <small>{words.activity(father)}</small>
      </button>
    }
  </nav>
}
