// The shared list, as it's revealed after a round.
import ./names { Key }
import ./votes { Person, Votes }

pub const max_contenders = 8

pub data Match {
  key: Key,
  spelling: Text,
  other_spelling: Text?,  // The second person's, if they chose a different one.
  is_loved_by_both: Bool,
  is_new: Bool,
  is_favorite: Bool,
}

// The reigning favorite comes first, then what's new, and then what both love.
pub fn matches(votes: Votes, revealed: [Key], favorite: Key?) -> List<Match> {
  claim every key: Key { result.any(it => it.key == key) == votes.is_shared(key) }

  // What's read out is what the two voted on, and nobody's maybe is called a love.
  claim every it in result {
    votes.first.get(it.key)?.spelling == it.spelling
      and votes.second.get(it.key)?.spelling == (it.other_spelling else it.spelling)
      and it.is_loved_by_both == (every person: Person { votes.by(person, it.key) == :love })
  }

  found = votes.shared().map(key => describe(key, votes, revealed, favorite))
  found.sorted_by(it => (not it.is_favorite, not it.is_new, not it.is_loved_by_both))
}

fn describe(key: Key, votes: Votes, revealed: [Key], favorite: Key?) -> Match {
  (some(first), some(second)) =
    (votes.first.get(key), votes.second.get(key)) else panic("both have voted on a shared name")

  Match {
    key,
    spelling: first.spelling,
    other_spelling: if second.spelling == first.spelling { none } else { second.spelling },
    is_loved_by_both: first.vote == :love and second.vote == :love,
    is_new: not revealed.has(key),
    is_favorite: favorite == key,
  }
}

// The top of the list, in reverse, since the back of a knockout's queue gets the byes.
pub fn contenders(found: [Match]) -> List<Key> {
  claim result.size == min(found.size, 8)

  found[..min(found.size, max_contenders)].map(it => it.key).reversed()
}

pub fn match_for(key: Str, found: [Match]) -> Match {
  found.first_where(it => it.key == key) else panic("every contender is on the shared list")
}
