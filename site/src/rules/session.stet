// The whole game: two private turns, a reveal and its knockouts, round after round.
//
// This file has what a session holds, and the rules that every step keeps. The steps are in its
// parts, in session/. The votes are private to this file and those parts, and the page learns about
// them only through `scene`, by way of the curtain in privacy.stet.
import json { Json }
import unicode
import ./contest { Contest, History, Winners }
import ./couple { Couple }
import ./deal { deal }
import ./knockout { Knockout }
import ./matches { Kinds, Match, kind_of, matches }
import ./names { Key, Kind, Name }
import ./places { candidates_for, draw }
import ./taste { Taste, common_ground }
import ./traits { Trait }
import ./votes { Ballot, Mark, Person, Vote, Votes }

part session/turns, session/together, session/settings, session/scene, session/secrecy
part session/saves

type Stage = turn(Turn) | together | knockout(Contest, Knockout)

// How far play has got. There's no voter in the reveal or the knockout, which both people watch.
pub data Phase { round: Int, voter: Person? }

// The order of play: the first person, the second, both together, and then the next round.
spec fn follows(later: Phase, earlier: Phase) -> Bool {
  match earlier.voter {
    some(:first) => later.round == earlier.round and later.voter == :second
    some(:second) => later.round == earlier.round and later.voter is none
    none => later.round == earlier.round + 1 and later.voter == :first
  }
}

pub type Session {
  pub readonly couple: Couple,
  pub readonly round: Int,
  votes: Votes,
  stage: Stage,
  revealed: List<Key> = [],  // What was shared at the end of the round before.
  kinds: Kinds = Map(),
  girls: History = History {},
  boys: History = History {},
}
  // No name in a hand is vetoed, and none would be if Undo put it back.
  claim if @stage is :turn(turn) {
    (every name in turn.waiting { @votes.is_open(turn.voter, name.key) })
      and (every name in turn.undoable { @votes.by(turn.voter.partner(), name.key) != :veto })
  }
  claim if @stage is :knockout(contest, knockout) {
    every key in knockout.entrants {
      @votes.is_shared(key) and contest.takes(kind_of(key, @kinds))
    }
  }
  // Votes change only in their owner's turn, so nobody can lift the other's veto.
  claim every method {
    every person: Person {
      (old self).is_turn_of(person) or identical(@votes.ballot(person), (old @votes).ballot(person))
    }
  }
  claim every method except [vote_with_undo, vote_without_undo, undo_vote] {
    identical(@votes, old @votes)
  }
  // A vote that's out of Undo's reach stays so, and only another from outside the cards changes it.
  claim every method except [vote_without_undo] {
    every person: Person {
      every key, mark in (old self).ballot(person) {
        (old self).can_undo(person, key)
          or (@ballot(person).get(key) == mark and not @can_undo(person, key))
      }
    }
  }
  // People know their turn by their name, so no step puts a ballot under the name the partner had.
  // A name that's left alone passes, since a save that was edited by hand could have two alike.
  claim every method {
    every person: Person {
      unicode.name_key(@couple.name(person))
          != unicode.name_key((old @couple).name(person.partner()))
        or @couple.name(person) == (old @couple).name(person)
    }
  }
  // Play never skips a phase or goes back to one, and only two steps move it on.
  claim every method {
    @phase() == (old self).phase() or follows(@phase(), (old self).phase())
  }
  claim every method except [end_turn, next_round] { @phase() == (old self).phase() }
  // Each turn begins unseen, and once it's been seen, it stays so.
  claim every method except [mark_seen] {
    @is_unseen()
      == if @phase() == (old self).phase() { (old self).is_unseen() } else { @stage is :turn(_) }
  }
  // A knockout counts only once it's left, since until then its picks can be undone.
  claim every method except [leave_knockout, next_round] {
    @girls == old @girls and @boys == old @boys
  }
  // Nothing but a contest's own knockout changes its winner, or who has played in it.
  claim every method {
    every contest: Contest {
      ((old @stage) is :knockout(playing, _) and playing == contest)
        or @history(contest) == (old self).history(contest)
    }
  }
  // A name is new for the whole of its round, however many knockouts are played.
  claim every method except [next_round] { @revealed == old @revealed }
  // A chosen kind lasts, whatever becomes of the name's votes.
  claim every method except [set_kind] { identical(@kinds, old @kinds) }
  // A knockout comes only after the reveal.
  claim every method {
    if (old @stage) is :turn(_) { @stage is not :knockout(_, _) }
  }

pub fn Session.new(take couple: Couple, seed: Int) -> Session {
  claim result.phase() == Phase { round: 1, voter: :first }
  claim result.couple == couple
  claim every person: Person { result.votes.ballot(person).is_empty() }
  claim result.revealed.is_empty()
  claim result.is_unseen()

  stage = new_turn(Votes {}, :first, couple, seed)
  Session { couple, round: 1, votes: Votes {}, stage }
}

fn Session.is_turn_of(self, person: Person) -> Bool {
  @stage is :turn(turn) and turn.voter == person
}

pub fn Session.phase(self) -> Phase {
  claim result.round == @round
  claim every person: Person { (result.voter == person) == @is_turn_of(person) }

  Phase { round: @round, voter: if @stage is :turn(turn) { turn.voter } else { none } }
}

// This lets other files make claims about a ballot, though their code can't read one.
pub spec fn Session.ballot(self, person: Person) -> Ballot {
  if person == :first { @votes.first } else { @votes.second }
}
