import extra/gestures
import ../rules/votes { Vote }

const pixels_to_vote = 90.0

// Lets a card be dragged right for love, or left for no. Up and down are left for scrolling. `card`
// is given the vote that letting go would cast.
pub view Swipe(card: view(Vote?), on.vote: Vote) {
  var pointers = gestures.Pointers.new()
  var offset = 0.0
  live vote: Vote? = if @offset > pixels_to_vote {
    :love
  } else if @offset < -pixels_to_vote {
    :no
  } else {
    none
  }

  fn let_go() {
    chosen = @vote
    @offset = 0.0
    if chosen is some(vote) { on.vote(vote) }
  }

  <div
    class="swipe"
    on.pointerdown={@pointers.press(event)}
    on.pointermove={if @pointers.move(event) is some(motion) { @offset += motion.dx }}
    on.pointerup={
      @pointers.lift(event)
      let_go()
    }
    on.pointercancel={
      @pointers.cancel(event)
      @offset = 0.0
    }
  >
    <div
      class.held={@offset != 0.0}
      style.translate="{@offset}px"
      style.rotate="{@offset / 30.0}deg"
    >
      card(@vote)
    </div>
  </div>
}
