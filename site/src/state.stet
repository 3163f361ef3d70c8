// What each press does to the game. The parts in state/ save the session, and keep the curtain.
import json { Json }
import storage
import ./double_tap
import ./rules/contest { Contest }
import ./rules/couple { Couple }
import ./rules/privacy { Curtain }
import ./rules/names { Kind, Name }
import ./rules/session { Phase, Scene, Session }
import ./rules/votes { Person, Vote }

part state/saving, state/covering

fn new_seed() -> Int { Random.below(1_000_000_000) }

// Presses that bring up a new card or screen, and so are guarded against a double tap

// If another tab has begun a session meanwhile, that one is kept.
pub fn begin(chosen: Couple) {
  if not double_tap.accept_press() { return }
  fresh = Session(chosen, new_seed())
  @saved.change(it => if it.session is none { it.session = fresh })
}

pub fn uncover(person: Person?) {
  if not double_tap.accept_press() { return }
  lift_curtain(person)
}

// Votes on the top card. Returns false if the press was ignored.
pub fn vote_with_undo(name: Name, vote: Vote) -> Bool {
  if not double_tap.accept_press() { return false }
  change_with_curtain((through, it) => through.vote_with_undo(edit it, name, vote))
  true
}

pub fn end_turn() {
  if not double_tap.accept_press() { return }
  seed = new_seed()
  change_with_curtain((through, it) => through.end_turn(edit it, seed))
}

pub fn start_knockout(contest: Contest) {
  if not double_tap.accept_press() { return }
  change_with_curtain((through, it) => through.start_knockout(edit it, contest))
}

// Returns false if the press was ignored.
pub fn pick(key: Text) -> Bool {
  if not double_tap.accept_press() { return false }
  change(it => it.pick(key)) is not none
}

pub fn leave_knockout() {
  if not double_tap.accept_press() { return }
  change(it => it.leave_knockout())
}

pub fn next_round() {
  if not double_tap.accept_press() { return }
  seed = new_seed()
  change_with_curtain((through, it) => through.next_round(edit it, seed))
}

// Undo has no guard, since it's pressed several times in a row to go back several steps. A tap too
// many only asks an earlier question again.

pub fn undo_vote() {
  change_with_curtain((through, it) => through.undo_vote(edit it))
}

pub fn undo_pick() { change(it => it.undo_pick()) }

// What's typed or chosen from a menu has no guard either, since a second tap can't add to it.

// Returns the names that were saved.
pub fn add_names(typed: Text, vote: Vote) -> List<Name> {
  change_with_curtain((through, it) => through.add_names(edit it, typed, vote)) else []
}

// For a vote that's changed in My votes.
pub fn vote_without_undo(name: Name, vote: Vote) {
  change_with_curtain((through, it) => through.vote_without_undo(edit it, name, vote))
}

pub fn set_kind(key: Text, kind: Kind) {
  // A second tap would land on whatever the menu covered.
  double_tap.pause()
  change_with_curtain((through, it) => through.set_kind(edit it, key, kind))
}

// Returns false if the change is refused.
pub fn set_couple(changed: Couple) -> Bool {
  seed = new_seed()
  change(it => it.set_couple(changed, seed)) else false
}
