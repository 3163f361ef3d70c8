// The saved session, and who is looking at it.
import json { Json }
import storage
import ./rules/couple { Couple }
import ./rules/names { Name }
import ./rules/session { Scene, Session }
import ./rules/votes { Person, Vote }

data Saved is Json { session: Session? = none }

live saved = storage.slot("names-we-both-like", Saved {}, on.outside_change: cover())

pub live is_unreadable = @saved.is_unreadable
pub live couple: Couple? = @saved.value.session?.couple
pub live round = @saved.value.session?.round else 0
pub live scene: Scene? = @saved.value.session?.scene()
pub live voter: Person? = if @scene is some(:turn(turn, _)) { turn.voter } else { none }

// The round and the voter that the curtain was lifted for, so it falls by itself when either
// changes. This isn't saved, since anyone might be holding the device after a reload.
var uncovered_for: (Int, Person?)? = none
pub live is_covered = @uncovered_for != some((@round, @voter))

pub fn cover() { @uncovered_for = none }

pub fn uncover() {
  if accept_press() { @uncovered_for = (@round, @voter) }
}

task cover_when_put_away {
  loop {
    await Window.wait_for(["visibilitychange"])
    if @voter is not none { cover() }
  }
}

// Most presses put something new under the finger. The second half of a double tap is ignored, or
// it would vote on a name that nobody has read, or lift the partner's curtain.
fn accept_press() -> Bool {
  if settle.running { return false }
  settle()
  true
}

action settle() {
  skip if running

  await sleep(300ms)
}

fn change(make_change: pure fn(edit Session)) {
  @saved.change(it => if edit it.session is some(current) { make_change(edit current) })
}

fn new_seed() -> Int { Random.below(1_000_000_000) }

pub fn begin(chosen: Couple) {
  if accept_press() { @saved.set(Saved { session: Session(chosen, new_seed()) }) }
}

// Returns false if the change is refused.
pub fn set_couple(changed: Couple) -> Bool {
  @saved.change(it => if edit it.session is some(current) {
    current.set_couple(changed)
  } else {
    false
  })
}

pub fn erase() {
  @saved.set(Saved {})
  cover()
}

// Votes on the top card. Returns false if the press was ignored.
pub fn judge(person: Person, name: Name, vote: Vote) -> Bool {
  if not accept_press() { return false }
  cast(person, name, vote)
  true
}

pub fn cast(person: Person, name: Name, vote: Vote) { change(it => it.vote(person, name, vote)) }

pub fn undo_vote(person: Person) { change(it => it.undo_vote(person)) }

pub fn end_turn(person: Person) {
  seed = new_seed()
  if accept_press() { change(it => it.end_turn(person, seed)) }
}

pub fn start_knockout() {
  if accept_press() { change(it => it.start_knockout()) }
}

// Returns false if the press was ignored.
pub fn pick(key: Text) -> Bool {
  if not accept_press() { return false }
  change(it => it.pick(key))
  true
}

pub fn undo_pick() { change(it => it.undo_pick()) }

pub fn next_round() {
  seed = new_seed()
  if accept_press() { change(it => it.next_round(seed)) }
}
