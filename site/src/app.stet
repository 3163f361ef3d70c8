import widgets/dialog
import widgets/toasts
import ./rules/couple { Couple }
import ./rules/session { Scene }
import ./state
import ./views/curtain { RevealCurtain }
import ./views/keys
import ./views/private_turn { PrivateTurn }
import ./views/settings { Settings }
import ./views/shared_list { Reveal }
import ./views/tournament { Tournament }
import ./views/welcome { Welcome }

claim before state.erase() { dialog.confirm returned true }

view Page() {
  <div class="app for-{state.voter?.name else "both"}" on.keydown={keys.hear(event)}>
    <header class="masthead">
      <img src="/logo.svg" alt="" width="32" height="32"/>
      <strong>"Names We Both Like"</strong>
      if state.couple is some(couple) { <Settings couple={couple}/> }
    </header>
    if state.couple is some(couple) and state.scene is some(scene) {
      <Stage couple={couple} scene={scene}/>
    } else {
      <Welcome/>
    }
    <dialog.ConfirmDialog/>
    <toasts.ToastList/>
  </div>
}

view Stage(couple: Couple, scene: Scene) {
  match scene {
    // The key makes each turn start afresh, with nothing left over from the partner's.
    :turn(turn, ballot) => <PrivateTurn
      key={(state.round, turn.voter)}
      couple={couple}
      turn={turn}
      ballot={ballot}
    />
    :together(_, _) if state.is_covered => <RevealCurtain couple={couple}/>
    :together(shared, traits) => <Reveal couple={couple} shared={shared} common_ground={traits}/>
    :knockout(knockout, shared) => <Tournament couple={couple} knockout={knockout} shared={shared}/>
  }
}
