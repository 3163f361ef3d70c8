// How a session is saved, and how one is read from when there was one knockout for all names.
part of session

pub Session is Json {
  version = 2
  fn upgrade(take old: SessionV1) -> Session {
    Session {
      couple: old.couple,
      round: old.round,
      votes: old.votes,
      stage: if old.stage is :turn(turn) { :turn(turn) } else { :together },
      revealed: old.revealed,
      girls: old.history(:girls),
      boys: old.history(:boys),
    }
  }
}

type StageV1 = turn(Turn) | together | knockout(Knockout)

type SessionV1 {
  couple: Couple,
  round: Int,
  votes: Votes,
  stage: StageV1,
  revealed: List<Key> = [],
  favorite: Key? = none,  // The latest winner, under the name that those saves have for it.
  played: List<Key> = [],
}
  claim if @stage is :turn(turn) {
    (every name in turn.waiting { @votes.is_open(turn.voter, name.key) })
      and (every name in turn.undoable { @votes.by(turn.voter.partner(), name.key) != :veto })
  }
  claim if @stage is :knockout(knockout) {
    every key in knockout.entrants { @votes.is_shared(key) }
  }

pub SessionV1 is Json

// A knockout that was saved on its winner's screen counts as finished.
fn SessionV1.history(self, contest: Contest) -> History {
  var history = History { winner: @favorite, played: @played }
  if @stage is :knockout(knockout) { history = history.after(knockout) }
  if history.winner is some(key) and not contest.takes(kind_of(key, Map())) {
    history.winner = none
  }

  history
}
