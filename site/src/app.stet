import widgets/dialog
import widgets/toasts
import ./rules/couple { Couple }
import ./rules/privacy { Curtain }
import ./rules/session { Scene, Session }
import ./state
import ./views/curtain { RevealCurtain, TurnCurtain }
import ./views/deck { Deck }
import ./views/keys
import ./views/knockout_screen { KnockoutScreen }
import ./views/private_turn { PrivateTurn }
import ./views/reveal { Reveal }
import ./views/settings { Settings }
import ./views/welcome { Welcome }

claim before state.erase() { dialog.confirm returned true }

// Nothing on the page goes around the curtain, and only the curtain's own screens lift it.
claim never uses Session.scene except [Curtain.scene]
claim never uses Session.vote_with_undo except [Curtain.vote_with_undo]

claim never uses Session.vote_without_undo except [
  Curtain.vote_without_undo,
  Session.vote_with_undo,
]

claim never uses Session.undo_vote except [Curtain.undo_vote]
claim never uses Session.end_turn except [Curtain.end_turn]
claim never uses Session.set_kind except [Curtain.set_kind]
claim never uses Session.start_knockout except [Curtain.start_knockout]
claim never uses Session.next_round except [Curtain.next_round]
claim never uses Curtain.lift except [TurnCurtain, RevealCurtain]
claim never uses Session.mark_seen except [state.uncover]

// Only the cards give a vote that Undo can take back.
claim never uses Curtain.vote_with_undo except [Deck]

view Page() {
  <div class="app for-{state.voter?.name else "both"}" on.keydown={keys.hear(event)}>
    <header class="masthead">
      <img src="/logo.svg" alt="" width="32" height="32"/>
      <strong>"Names We Both Like"</strong>
      if state.couple is some(couple) { <Settings couple={couple}/> }
    </header>
    // This can't be dismissed, since the partner has to see it too.
    if state.is_unsaved {
      <p class="alert danger unsaved" role="alert">
        "Your changes can’t be saved on this device. They’ll be lost if this page is closed or reloaded."
      </p>
    }
    if state.couple is some(couple) {
      <Stage couple={couple} scene={state.scene}/>
    } else {
      <Welcome/>
    }
    <dialog.ConfirmDialog/>
    <toasts.ToastList/>
  </div>
}

view Stage(couple: Couple, scene: Scene?) {
  if state.voter is some(voter) {
    // The key makes each turn start afresh, with nothing left over from the partner's.
    <PrivateTurn key={(state.round, voter)} couple={couple} voter={voter} scene={scene}/>
  } else if scene is some(:together(shared, traits)) {
    <Reveal couple={couple} shared={shared} common_ground={traits}/>
  } else if scene is some(:knockout(contest, knockout, shared)) {
    <KnockoutScreen couple={couple} contest={contest} knockout={knockout} shared={shared}/>
  } else {
    <RevealCurtain couple={couple}/>
  }
}
