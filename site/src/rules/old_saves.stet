// A session as it was saved when there was one knockout for all names.
import json { Json }
import ./contest { Contest, History }
import ./couple { Couple }
import ./knockout { Knockout }
import ./matches { kind_of }
import ./names { Key }
import ./session { Turn }
import ./votes { Votes }

pub type StageV1 = turn(Turn) | together | knockout(Knockout)

pub type SessionV1 {
  pub readonly couple: Couple,
  pub readonly round: Int,
  pub readonly votes: Votes,
  pub readonly stage: StageV1,
  pub readonly revealed: List<Key> = [],
  pub readonly favorite: Key? = none,
  pub readonly played: List<Key> = [],
}
  claim if @stage is :turn(turn) {
    (every name in turn.waiting { @votes.is_open(turn.voter, name.key) })
      and (every name in turn.undoable { @votes.by(turn.voter.partner(), name.key) != :veto })
  }
  claim if @stage is :knockout(knockout) {
    every key in knockout.entrants { @votes.is_shared(key) }
  }

pub SessionV1 is Json

// A knockout that was saved on its winner's screen counts as finished.
pub fn SessionV1.history(self, contest: Contest) -> History {
  var history = History { winner: @favorite, played: @played }
  if @stage is :knockout(knockout) { history = history.after(knockout) }
  if history.winner is some(key) and not contest.takes(kind_of(key, Map())) {
    history.winner = none
  }

  history
}
