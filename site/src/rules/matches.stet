// The shared list, as it's revealed after a round.
import ./contest { Contest, Winners }
import ./couple { Pool }
import ./names { Key, Kind, find_starter }
import ./votes { Person, Votes }

pub data Match {
  key: Key,
  spelling: Text,
  other_spelling: Text?,  // The second person's, if they chose a different one.
  kind: Kind,
  is_loved_by_both: Bool,
  is_new: Bool,
  crowns: List<Contest>,  // The knockouts that it's shown as the winner of.
}

pub fn Match.is_winner(self) -> Bool { not @crowns.is_empty() }

// The kinds that the couple have chosen for themselves.
pub type Kinds = Map<Key, Kind>

pub fn kind_of(key: Str, chosen: Kinds) -> Kind {
  claim if chosen.get(key) is some(kind) { result == kind }

  chosen.get(key) else find_starter(key)?.kind else :either
}

// Winners come first, then what's new, and then what both love.
pub fn matches(votes: Votes, revealed: [Key], kinds: Kinds, winners: Winners) -> List<Match> {
  claim every key: Key { result.any(it => it.key == key) == votes.is_shared(key) }

  // What's read out is what the two voted on, and nobody's maybe is called a love.
  claim every it in result {
    votes.first.get(it.key)?.spelling == it.spelling
      and votes.second.get(it.key)?.spelling == (it.other_spelling else it.spelling)
      and it.is_loved_by_both == (every person: Person { votes.by(person, it.key) == :love })
  }

  claim every it in result { it.kind == kind_of(it.key, kinds) }
  claim every it in result {
    every contest: Contest {
      it.crowns.has(contest) == (winners.of(contest) == it.key and contest.takes(it.kind))
    }
  }

  found = votes.shared().map(key => describe(key, votes, revealed, kinds, winners))
  found.sorted_by(it => (not it.is_winner(), not it.is_new, not it.is_loved_by_both))
}

fn describe(key: Key, votes: Votes, revealed: [Key], kinds: Kinds, winners: Winners) -> Match {
  (some(first), some(second)) =
    (votes.first.get(key), votes.second.get(key)) else panic("both have voted on a shared name")

  kind = kind_of(key, kinds)
  Match {
    key,
    spelling: first.spelling,
    other_spelling: if second.spelling == first.spelling { none } else { second.spelling },
    kind,
    is_loved_by_both: votes.is_loved_by_both(key),
    is_new: not revealed.has(key),
    crowns: Contest.all.filter(contest => winners.of(contest) == key and contest.takes(kind)),
  }
}

pub data Group { key kind: Kind, names: List<Match> }

// Girls, boys and then either, each in the list's order.
pub fn grouped(found: [Match]) -> List<Group> {
  claim every it in found { result.any(group => group.names.has(it)) }
  claim every group in result {
    not group.names.is_empty()
      and every it in group.names { found.has(it) and it.kind == group.kind }
  }

  Kind.all
    .map(kind => Group { kind, names: found.filter(it => it.kind == kind) })
    .filter(group => not group.names.is_empty())
}

pub data Reigning { key contest: Contest, name: Match }

// The winner for a girl, and then for a boy.
pub fn reigning(found: [Match]) -> List<Reigning> {
  claim every it in result { found.has(it.name) and it.name.crowns.has(it.contest) }
  claim every contest: Contest {
    result.any(it => it.contest == contest) == found.any(it => it.crowns.has(contest))
  }

  Contest.all.filter_map(contest => Reigning {
    contest,
    name: try found.first_where(it => it.crowns.has(contest)),
  })
}

pub fn fitting(found: [Match], contest: Contest) -> List<Match> {
  found.filter(it => contest.takes(it.kind))
}

// Whether the list offers this knockout, and shows no winner for it.
pub fn awaits_winner(found: [Match], contest: Contest, pool: Pool) -> Bool {
  contest.is_shown(pool)
    and fitting(found, contest).size >= 2
    and not found.any(it => it.crowns.has(contest))
}

pub fn match_for(key: Str, found: [Match]) -> Match {
  found.first_where(it => it.key == key) else panic("every entrant is on the shared list")
}
