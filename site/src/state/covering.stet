// This tab's curtain, whose rules are in rules/privacy.stet.
part of state

// This isn't saved, since anyone might be holding the device after a reload.
var curtain = Curtain()

// There's no scene while the curtain is down, so a view has nothing to give away.
pub live scene: Scene? = if @saved.value.session is some(current) {
  @curtain.scene(current)
} else {
  none
}

pub fn cover() { @curtain.lower() }

task cover_when_put_away {
  loop {
    await Window.wait_for(["visibilitychange"])
    if @voter is not none { cover() }
  }
}

// Takes the word of whoever is holding the device. With no person, they're both here.
fn lift_curtain(person: Person?) {
  // From now on the hand has to stay, even after a reload, so that's saved before it's shown.
  if @saved.value.session?.is_unseen() == true and change(it => it.mark_seen()) is none { return }
  @curtain.lift(Phase { round: @round, voter: person })
}

// Like `change`, for a step that's one of the curtain's methods. It's the method that checks
// whether the curtain is up.
fn change_with_curtain<R: Owned>(make_change: pure fn(Curtain, edit Session) -> R) -> ignorable R? {
  current = copy @curtain
  change(it => make_change(current, edit it))
}
