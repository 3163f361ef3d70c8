import browser
import extra/gestures
import ../rules/votes { Vote }

const pixels_to_vote = 90.0

// Lets a card be dragged right for love, or left for no. Up and down are left for scrolling. `card`
// is given the vote that letting go would cast.
pub view Swipe(card: view(Vote?), on.vote: Vote) {
  var pointers = gestures.Pointers.new()
  var offset = 0.0
  live vote: Vote? = if @offset > pixels_to_vote {
    :love
  } else if @offset < -pixels_to_vote {
    :no
  } else {
    none
  }

  // Puts the card back, and returns true, if this pointer was dragging it.
  fn end_drag(pointer: PointerEvent) -> ignorable Bool {
    before = @pointers.count()
    @pointers.cancel(pointer)
    if @pointers.count() == before { return false }
    @offset = 0.0
    true
  }

  // The browser's menu can take a release, so each press and move checks what's really held.
  fn press(pointer: PointerEvent) {
    end_drag(pointer)
    if is_held(pointer) { @pointers.press(pointer) }
  }

  fn follow(pointer: PointerEvent) {
    if not is_held(pointer) {
      end_drag(pointer)
    } else if @pointers.move(pointer) is some(motion) {
      @offset += motion.dx
    }
  }

  fn let_go(pointer: PointerEvent) {
    chosen = @vote
    is_main = pointer.touch or pointer.pen or pointer.button == 0
    if end_drag(pointer) and is_main and chosen is some(vote) { on.vote(vote) }
  }

  <div
    class="swipe"
    on.pointerdown={press(event)}
    on.pointermove={follow(event)}
    on.pointerup={let_go(event)}
    on.pointercancel={end_drag(event)}
  >
    <div
      class.held={@offset != 0.0}
      style.translate="{@offset}px"
      style.rotate="{@offset / 30.0}deg"
    >
      card(@vote)
    </div>
  </div>
}

// Whether it's a finger, a pen that's down, or a mouse whose main button is held.
fn is_held(pointer: PointerEvent) -> Bool {
  if pointer.touch { return true }
  event = browser.event_of(pointer.handle)?.as<MouseEvent>() else panic("it's being handled")

  // The main button is the lowest bit.
  if pointer.pen { event.buttons != 0 } else { event.buttons & 1 == 1 }
}
