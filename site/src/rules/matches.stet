// The shared list, as it's revealed after a round.
import ./names { Key, Kind, find_starter }
import ./votes { Person, Votes }

pub const max_contenders = 8

pub data Match {
  key: Key,
  spelling: Text,
  other_spelling: Text?,  // The second person's, if they chose a different one.
  kind: Kind,
  is_loved_by_both: Bool,
  is_new: Bool,
  is_favorite: Bool,
}

// The kinds that the couple have chosen for themselves.
pub type Kinds = Map<Key, Kind>

pub fn kind_of(key: Str, chosen: Kinds) -> Kind {
  chosen.get(key) else find_starter(key)?.kind else :either
}

// The reigning favorite comes first, then what's new, and then what both love.
pub fn matches(votes: Votes, revealed: [Key], kinds: Kinds, favorite: Key?) -> List<Match> {
  claim every key: Key { result.any(it => it.key == key) == votes.is_shared(key) }

  // What's read out is what the two voted on, and nobody's maybe is called a love.
  claim every it in result {
    votes.first.get(it.key)?.spelling == it.spelling
      and votes.second.get(it.key)?.spelling == (it.other_spelling else it.spelling)
      and it.is_loved_by_both == (every person: Person { votes.by(person, it.key) == :love })
  }

  claim every it in result { it.kind == kind_of(it.key, kinds) }
  claim every it in result { it.is_favorite == (favorite == it.key) }

  found = votes.shared().map(key => describe(key, votes, revealed, kinds, favorite))
  found.sorted_by(it => (not it.is_favorite, not it.is_new, not it.is_loved_by_both))
}

fn describe(key: Key, votes: Votes, revealed: [Key], kinds: Kinds, favorite: Key?) -> Match {
  (some(first), some(second)) =
    (votes.first.get(key), votes.second.get(key)) else panic("both have voted on a shared name")

  Match {
    key,
    spelling: first.spelling,
    other_spelling: if second.spelling == first.spelling { none } else { second.spelling },
    kind: kind_of(key, kinds),
    is_loved_by_both: first.vote == :love and second.vote == :love,
    is_new: not revealed.has(key),
    is_favorite: favorite == key,
  }
}

pub data Group { key kind: Kind, names: List<Match> }

// Girls, boys and then either, each in the list's order.
pub fn grouped(found: [Match]) -> List<Group> {
  claim every it in found { result.any(group => group.names.has(it)) }
  claim every group in result {
    not group.names.is_empty()
      and every it in group.names { found.has(it) and it.kind == group.kind }
  }

  Kind.all
    .map(kind => Group { kind, names: found.filter(it => it.kind == kind) })
    .filter(group => not group.names.is_empty())
}

// The names that get a place. They're in the list's order reversed, since the back of a knockout's
// queue gets the byes.
pub fn contenders(found: [Match], played: [Key]) -> List<Key> {
  claim result.size == min(found.size, 8)
  claim every key: Key {
    result.has(key) == given_places(found, played).any(it => it.key == key)
  }

  chosen = given_places(found, played)
  seeded = chosen.sorted_by(it => found.find(it) else panic("it was chosen from the list"))
  prove every it in seeded { given_places(found, played).has(it) }
  seeded.map(it => it.key).reversed()
}

fn given_places(found: [Match], played: [Key]) -> List<Match> {
  claim result.size == min(found.size, 8)
  claim every it in result { found.has(it) }
  claim result.any(it => it.is_favorite) == found.any(it => it.is_favorite)
  claim every waiting in found {
    if not result.has(waiting) and not played.has(waiting.key) {
      every it in result { it.is_favorite or not played.has(it.key) }
    }
  }

  ranked = found.sorted_by(it => (not it.is_favorite, played.has(it.key), not it.is_loved_by_both))
  ranked[..min(ranked.size, max_contenders)]
}

pub fn match_for(key: Str, found: [Match]) -> Match {
  found.first_where(it => it.key == key) else panic("every contender is on the shared list")
}
