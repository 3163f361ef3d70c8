// What the two do together: choosing kinds at the reveal, playing knockouts, and going on to the
// next round.
part of session

// Does nothing unless the name is on the reveal.
pub fn Session.set_kind(edit self, key: Key, kind: Kind) {
  claim identical(self, Session { ..old self, kinds: @kinds })
  claim every name: Key {
    kind_of(name, @kinds)
      == if name == key and @stage is :together and @votes.is_shared(key) {
        kind
      } else {
        kind_of(name, old @kinds)
      }
  }

  if @stage is :together and @votes.is_shared(key) { @kinds[key] = kind }
}

pub fn Session.start_knockout(edit self, contest: Contest) {
  claim if (old @stage) is :together and @stage is :knockout(started, knockout) {
    started == contest
      and contest.is_shown(@couple.pool)
      and knockout.entrants == (old self).entrants(contest)
      and @is_fair(contest, knockout.entrants)
  }

  if @stage is not :together or not contest.is_shown(@couple.pool) { return }
  entrants = @entrants(contest)
  if entrants.size >= 2 { @stage = :knockout(contest, Knockout(entrants)) }
}

// The bracket that a knockout would have now. The other's winner is just another name here.
fn Session.entrants(self, contest: Contest) -> List<Key> {
  claim every key in result { @qualifies(contest, key) }
  claim @is_fair(contest, result)

  history = @history(contest)
  draw(candidates_for(contest, history.winner, @votes, @revealed, @kinds), history.played)
}

spec fn Session.qualifies(self, contest: Contest, key: Str) -> Bool {
  @votes.is_shared(key) and not @votes.is_vetoed(key) and contest.takes(kind_of(key, @kinds))
}

// The last winner isn't left out, and no other name plays again while one has yet to play.
spec fn Session.is_fair(self, contest: Contest, entrants: [Key]) -> Bool {
  history = @history(contest)
  every left_out: Key {
    if @qualifies(contest, left_out) and not entrants.has(left_out) {
      history.winner != left_out
        and (history.played.has(left_out)
          or every key in entrants { history.winner == key or not history.played.has(key) })
    }
  }
}

// Playing the other knockout changes none of these four, as the claims on Session say.
pub proof fn a_bracket_ignores_the_other_knockout(one: Session, other: Session, contest: Contest) {
  require identical(one.votes, other.votes), identical(one.kinds, other.kinds)
  require one.revealed == other.revealed, one.history(contest) == other.history(contest)
  claim one.entrants(contest) == other.entrants(contest)
}

pub fn Session.pick(edit self, key: Str) {
  if edit @stage is :knockout(_, knockout) { knockout.pick(key) }
}

pub fn Session.undo_pick(edit self) {
  if edit @stage is :knockout(_, knockout) { knockout.undo() }
}

// Returns to the shared list.
pub fn Session.leave_knockout(edit self) {
  claim every contest: Contest { @history(contest) == (old self).history_if_left(contest) }

  if @stage is not :knockout(_, _) { return }
  @girls = @history_if_left(:girls)
  @boys = @history_if_left(:boys)
  @stage = :together
}

fn Session.history(self, contest: Contest) -> read History {
  if contest == :girls { @girls } else { @boys }
}

fn Session.history_if_left(self, contest: Contest) -> History {
  claim if @stage is :knockout(playing, knockout)
      and playing == contest
      and knockout.champion() is some(winner) {
    result.winner == winner and every key: Key {
      result.played.has(key) == (@history(contest).played.has(key) or knockout.entrants.has(key))
    }
  } else {
    result == @history(contest)
  }

  match @stage {
    :knockout(playing, knockout) if playing == contest => @history(contest).after(knockout)
    else => @history(contest)
  }
}

pub fn Session.next_round(edit self, seed: Int) {
  claim if (old self).phase().voter is none {
    follows(@phase(), (old self).phase())
  } else {
    identical(self, old self)
  }

  claim every contest: Contest { @history(contest) == (old self).history_if_left(contest) }

  // The next round's marks come from the list that both have just seen.
  claim if (old self).phase().voter is none {
    @revealed.all_distinct(key => key)
      and every key: Key { @revealed.has(key) == @votes.is_shared(key) }
  }

  if @stage is :turn(_) { return }
  @leave_knockout()
  @revealed = @votes.shared()
  @round += 1
  @stage = new_turn(@votes, :first, @couple, seed)
}
