// The curtain stands between the session and the page. A turn is seen and played only through it.
import ./contest { Contest }
import ./names { Key, Kind, Name }
import ./session { Phase, Scene, Session }
import ./typed_list { mentions, read_names }
import ./votes { Mark, Person, Vote }

// It's lifted for one phase of one round, so it falls by itself when play moves on.
pub type Curtain { lifted_for: Phase? }
  claim every method except [lift] { @lifted_for is none or @lifted_for == old @lifted_for }

pub fn Curtain.new() -> Curtain {
  claim result.lifted_for is none

  Curtain { lifted_for: none }
}

pub fn Curtain.lift(edit self, phase: Phase) {
  claim @lifted_for == phase

  @lifted_for = phase
}

pub fn Curtain.lower(edit self) {
  claim @lifted_for is none

  @lifted_for = none
}

// It's this person's turn, they lifted the curtain in this round, and the session has noted that.
spec fn Curtain.admits(self, person: Person, session: Session) -> Bool {
  session.phase().voter == person
    and @lifted_for is some(lifted)
    and lifted.voter == person
    and lifted.round == session.round
    and not session.is_unseen()
}

fn Curtain.is_up(self, session: Session) -> Bool {
  @lifted_for == session.phase() and not session.is_unseen()
}

fn Curtain.voter(self, session: Session) -> Person? {
  if @is_up(session) { session.phase().voter } else { none }
}

// What the page may show, or none while that's covered. A knockout has no secrets to cover.
pub fn Curtain.scene(self, session: Session) -> Scene? {
  claim if result is some(shown) { identical(shown, session.scene()) }
  claim (result is not none) == match session.scene() {
    :turn(turn, _, _) => @admits(turn.voter, session)
    :together(_, _) => @lifted_for == Phase { round: session.round, voter: none }
    :knockout(_, _, _) => true
  }

  // Nobody is shown a hand that Settings could still deal again.
  claim if result is not none { not session.is_unseen() }

  // Whoever lifted the curtain is shown no ballot but their own.
  claim if result is some(:turn(_, ballot, _)) {
    @lifted_for?.voter is some(lifter) and identical(ballot, session.ballot(lifter))
  }

  scene = session.scene()
  if @is_up(session) or scene is :knockout(_, _, _) { scene } else { none }
}

pub fn Curtain.vote_with_undo(self, edit session: Session, name: Name, vote: Vote) {
  claim every person: Person {
    if @admits(person, old session)
        and (old session).scene() is :turn(turn, _, _)
        and turn.waiting.first()?.key == name.key {
      every key: Key {
        session.ballot(person).get(key)
          == if key == name.key {
            Mark { vote, spelling: name.spelling }
          } else {
            (old session).ballot(person).get(key)
          }
      }
    } else {
      identical(session.ballot(person), (old session).ballot(person))
    }
  }

  if @voter(session) is some(voter) { session.vote_with_undo(voter, name, vote) }
}

pub fn Curtain.vote_without_undo(self, edit session: Session, name: Name, vote: Vote) {
  claim every person: Person {
    if @admits(person, old session) {
      every key: Key {
        session.ballot(person).get(key)
          == if key == name.key {
            Mark { vote, spelling: name.spelling }
          } else {
            (old session).ballot(person).get(key)
          }
      }
    } else {
      identical(session.ballot(person), (old session).ballot(person))
    }
  }

  claim every person: Person {
    if @admits(person, old session) { not session.can_undo(person, name.key) }
  }

  if @voter(session) is some(voter) { session.vote_without_undo(voter, name, vote) }
}

// Votes on every name in a typed list, or on none, and returns those that were saved.
pub fn Curtain.add_names(self, edit session: Session, typed: Str, vote: Vote) -> List<Name> {
  claim every person: Person {
    if @admits(person, old session) and read_names(typed).unreadable.is_empty() {
      every key: Key {
        if mentions(typed, key) {
          session.ballot(person).get(key)?.vote == vote
        } else {
          session.ballot(person).get(key) == (old session).ballot(person).get(key)
        }
      }
    } else {
      identical(session.ballot(person), (old session).ballot(person))
    }
  }

  // A name is reported as saved only if it's on the ballot, in that spelling, and safe from Undo.
  claim every name in result {
    @lifted_for?.voter is some(lifter)
      and session.ballot(lifter).get(name.key) == Mark { vote, spelling: name.spelling }
      and not session.can_undo(lifter, name.key)
  }

  list = read_names(typed)
  if @voter(session) is none or not list.unreadable.is_empty() { return [] }
  spec voter = session.phase().voter else never
  for at, name in list.names {
    invariant session.phase() == (old session).phase() and not session.is_unseen()
    invariant identical(session.ballot(voter.partner()), (old session).ballot(voter.partner()))
    invariant every done in list.names[..at] {
      session.ballot(voter).get(done.key) == Mark { vote, spelling: done.spelling }
        and not session.can_undo(voter, done.key)
    }

    invariant every key: Key {
      list.names.any(it => it.key == key)
        or session.ballot(voter).get(key) == (old session).ballot(voter).get(key)
    }

    @vote_without_undo(edit session, name, vote)
  }

  list.names
}

pub fn Curtain.undo_vote(self, edit session: Session) {
  claim every person: Person {
    @admits(person, old session) or identical(session.ballot(person), (old session).ballot(person))
  }

  if @voter(session) is some(voter) { session.undo_vote(voter) }
}

pub fn Curtain.end_turn(self, edit session: Session, seed: Int) {
  claim (session.phase() != (old session).phase())
    == any person: Person { @admits(person, old session) }

  // The device is always handed over covered.
  claim if session.phase() != (old session).phase() { @scene(session) is none }

  if @voter(session) is some(voter) { session.end_turn(voter, seed) }
}

pub fn Curtain.set_kind(self, edit session: Session, key: Key, kind: Kind) {
  claim @lifted_for == Phase { round: session.round, voter: none }
    or identical(session, old session)

  if @is_up(session) { session.set_kind(key, kind) }
}

// A knockout is never covered, so it can start only from a reveal that's been uncovered.
pub fn Curtain.start_knockout(self, edit session: Session, contest: Contest) {
  claim @lifted_for == Phase { round: session.round, voter: none }
    or identical(session, old session)

  if @is_up(session) { session.start_knockout(contest) }
}

// A round ends from its uncovered reveal or its knockout, so no reveal is skipped unseen.
pub fn Curtain.next_round(self, edit session: Session, seed: Int) {
  claim if @scene(old session) is some(:together(_, _) | :knockout(_, _, _)) {
    session.round == (old session).round + 1
  } else {
    identical(session, old session)
  }

  if @scene(session) is not none { session.next_round(seed) }
}
