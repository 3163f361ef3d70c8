// What the page is given to show. This is its only way to learn about the votes.
part of session

// All that the page may show now. In a turn, the ballot and its marked names are the voter's own.
pub type Scene =
  | turn(Turn, Ballot, marked: List<Key>)
  | together(shared: List<Match>, common_ground: List<Trait>)
  | knockout(Contest, Knockout, List<Match>)

pub fn Session.scene(self) -> Scene {
  // A turn shows its voter's ballot, and nothing is revealed until both turns are over.
  claim match result {
    :turn(turn, ballot, _) =>
      @phase().voter == turn.voter and identical(ballot, @ballot(turn.voter))
    :together(_, _) => @stage is :together
    :knockout(_, _, _) => @stage is :knockout(_, _)
  }

  // Nothing that's offered has been vetoed, and only names that both like are shown as shared.
  claim match result {
    :turn(turn, _, _) => every name in turn.waiting { not @votes.is_vetoed(name.key) }
    :together(found, _) => every key: Key {
      found.any(it => it.key == key) == @votes.is_shared(key)
    }
    :knockout(contest, knockout, found) => (every it in found { @votes.is_shared(it.key) })
      and (every key in knockout.entrants { @qualifies(contest, key) })
  }

  // A name has a crown just when it's that knockout's latest winner, qualifies and isn't hidden.
  claim if result is (:together(found, _) | :knockout(_, _, found)) {
    every it in found {
      it.kind == kind_of(it.key, @kinds) and every contest: Contest {
        it.crowns.has(contest)
          == (@history_if_left(contest).winner == it.key
            and @qualifies(contest, it.key)
            and contest.is_shown(@couple.pool))
      }
    }
  }

  // A name is marked just when it was at the last reveal, and the voter still likes it.
  claim if result is :turn(_, ballot, marked) {
    every key: Key {
      marked.has(key) == (@revealed.has(key) and ballot.get(key)?.vote is some(:love | :maybe))
    }
  }

  // The marks are counted by this list's size, so no name may be in it twice.
  claim if result is :turn(_, _, marked) and @revealed.all_distinct(key => key) {
    marked.all_distinct(key => key)
  }

  match @stage {
    :turn(turn) => {
      ballot = @votes.ballot(turn.voter)
      :turn(turn, ballot, marked_names(@revealed, ballot))
    }
    :together => :together(@shared(), common_ground(Taste(@votes.first), Taste(@votes.second)))
    :knockout(contest, knockout) => :knockout(contest, knockout, @shared())
  }
}

// The shared list as far as a voter may know it. Going by both ballots would tell them how their
// partner has voted since the reveal.
fn marked_names(revealed: [Key], own: Ballot) -> List<Key> {
  revealed.filter(key => own.get(key)?.vote is some(:love | :maybe))
}

// On a winner's screen, this is already as it will be back at the reveal.
fn Session.shared(self) -> List<Match> {
  matches(@votes, @revealed, @kinds, Winners { girls: @winner(:girls), boys: @winner(:boys) })
}

fn Session.winner(self, contest: Contest) -> Key? {
  if contest.is_shown(@couple.pool) { @history_if_left(contest).winner } else { none }
}
