// The saved session, and who is looking at it.
import json { Json }
import storage
import ./rules/contest { Contest }
import ./rules/couple { Couple }
import ./rules/privacy { Curtain }
import ./rules/names { Kind, Name }
import ./rules/session { Phase, Scene, Session }
import ./rules/votes { Person, Vote }

data Saved { session: Session? = none }
Saved is Json { is_saved = true }

const slot_key = "names-we-both-like"

live saved = storage.slot(slot_key, Saved {}, shows_notice: false, on.outside_change: cover())

pub live is_unreadable = @saved.is_unreadable
pub live is_unsaved = @saved.has_failed
pub live couple: Couple? = @saved.value.session?.couple
pub live round = @saved.value.session?.round else 0
pub live voter: Person? = @saved.value.session?.phase().voter

// This isn't saved, since anyone might be holding the device after a reload.
var curtain = Curtain()

// There's no scene while the curtain is down, so a view has nothing to give away.
pub live scene: Scene? = if @saved.value.session is some(current) {
  @curtain.scene(current)
} else {
  none
}

pub fn cover() { @curtain.lower() }

// Takes the word of whoever is holding the device. With no person, they're both here.
pub fn uncover(person: Person?) {
  if not accept_press() { return }

  // From now on the hand has to stay, even after a reload, so that's saved before it's shown.
  if @saved.value.session?.is_unseen() == true and change(it => it.mark_seen()) is none { return }
  @curtain.lift(Phase { round: @round, voter: person })
}

task cover_when_put_away {
  loop {
    await Window.wait_for(["visibilitychange"])
    if @voter is not none { cover() }
  }
}

// Most presses put something new under the finger. The second half of a double tap is ignored, or
// it would vote on a name that nobody has read, or lift the partner's curtain.
fn accept_press() -> Bool {
  if settle.running { return false }
  settle()
  true
}

action settle() {
  skip if running

  await sleep(300ms)
}

// A press is about what was on the screen. If this tab has missed another's save, as a frozen one
// can, the press changes nothing and gives none. The tab then catches up, with its curtain down.
fn change<R: Owned>(make_change: pure fn(edit Session) -> R) -> ignorable R? {
  shown = copy @saved.value.session
  @saved.change(it => if edit it.session is some(newest) and newest == shown {
    some(make_change(edit newest))
  } else {
    none
  })
}

fn change_if_uncovered<R: Owned>(make_change: pure fn(Curtain, edit Session) -> R) -> ignorable R? {
  lifted = copy @curtain
  change(it => make_change(lifted, edit it))
}

fn new_seed() -> Int { Random.below(1_000_000_000) }

// If another tab has begun a session meanwhile, that one is kept.
pub fn begin(chosen: Couple) {
  if not accept_press() { return }
  fresh = Session(chosen, new_seed())
  @saved.change(it => if it.session is none { it.session = fresh })
}

// Returns false if the change is refused.
pub fn set_couple(changed: Couple) -> Bool {
  seed = new_seed()
  change(it => it.set_couple(changed, seed)) else false
}

pub fn erase() {
  @saved.set(Saved {})

  // Storage that takes no more saves still lets one be removed. The slot has to try again after
  // that, or it would take the removal for another tab's save, and never write over it.
  if @saved.has_failed {
    _ = Storage.set(:local, slot_key, none)
    @saved.set(Saved {})
  }

  erase_copy()
  cover()
}

// The slot keeps the last save that lost a field when it was rewritten, as an upgraded one does.
fn erase_copy() { _ = Storage.set(:local, "{slot_key}.replaced", none) }

// Earlier versions left that copy when they erased a game, and with no game there's no Start over.
task erase_leftover_copy {
  if @couple is none and not @is_unreadable { erase_copy() }
}

// Votes on the top card. Returns false if the press was ignored.
pub fn vote_with_undo(name: Name, vote: Vote) -> Bool {
  if not accept_press() { return false }
  change_if_uncovered((through, it) => through.vote_with_undo(edit it, name, vote))
  true
}

// For a vote that's changed in My votes.
pub fn vote_without_undo(name: Name, vote: Vote) {
  change_if_uncovered((through, it) => through.vote_without_undo(edit it, name, vote))
}

// Returns the names that were saved.
pub fn add_names(typed: Text, vote: Vote) -> List<Name> {
  change_if_uncovered((through, it) => through.add_names(edit it, typed, vote)) else []
}

pub fn undo_vote() {
  change_if_uncovered((through, it) => through.undo_vote(edit it))
}

pub fn end_turn() {
  seed = new_seed()
  if accept_press() {
    change_if_uncovered((through, it) => through.end_turn(edit it, seed))
  }
}

// A choice from a menu always counts, but it mustn't be followed by a tap on what the menu covered.
pub fn set_kind(key: Text, kind: Kind) {
  settle()
  change_if_uncovered((through, it) => through.set_kind(edit it, key, kind))
}

pub fn start_knockout(contest: Contest) {
  if accept_press() {
    change_if_uncovered((through, it) => through.start_knockout(edit it, contest))
  }
}

// Returns false if the press was ignored.
pub fn pick(key: Text) -> Bool { accept_press() and change(it => it.pick(key)) is not none }

pub fn undo_pick() { change(it => it.undo_pick()) }

pub fn leave_knockout() {
  if accept_press() { change(it => it.leave_knockout()) }
}

pub fn next_round() {
  seed = new_seed()
  if accept_press() {
    change_if_uncovered((through, it) => through.next_round(edit it, seed))
  }
}
