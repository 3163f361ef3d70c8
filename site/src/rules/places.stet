// Which names get a place in a knockout, and in what order they're drawn.
import ./contest { Contest }
import ./matches { Kinds, kind_of }
import ./names { Key }
import ./votes { Votes }

pub const max_places = 8

// A name that could have a place, with what decides whether it does.
pub data Candidate { key: Key, is_last_winner: Bool, is_new: Bool, is_loved_by_both: Bool }

// The shared names that fit a knockout, in the order of the first person's votes.
pub fn candidates_for(
  contest: Contest,
  last_winner: Key?,
  votes: Votes,
  revealed: [Key],
  kinds: Kinds,
) -> List<Candidate> {
  claim every key: Key {
    result.any(it => it.key == key) == (votes.is_shared(key) and contest.takes(kind_of(key, kinds)))
  }

  claim every it in result { it.is_last_winner == (last_winner == it.key) }

  var candidates = List<Candidate>()
  for key in votes.shared() {
    if not contest.takes(kind_of(key, kinds)) { continue }
    candidates.push(Candidate {
      key,
      is_last_winner: last_winner == key,
      is_new: not revealed.has(key),
      is_loved_by_both: votes.is_loved_by_both(key),
    })
  }

  candidates
}

// The names that get a place. The best seed is last, since the back of a knockout's queue gets the
// byes. Ties go by the order of `candidates`.
pub fn draw(candidates: [Candidate], played: [Key]) -> List<Key> {
  claim result.size == min(candidates.size, 8)
  claim every key: Key {
    result.has(key) == given_places(candidates, played).any(it => it.key == key)
  }

  seeded = given_places(candidates, played).sorted_by(it => {
    position = candidates.find(it) else panic("it was chosen from the candidates")
    (not it.is_last_winner, not it.is_new, not it.is_loved_by_both, position)
  })

  seeded.map(it => it.key).reversed()
}

fn given_places(candidates: [Candidate], played: [Key]) -> List<Candidate> {
  claim result.size == min(candidates.size, 8)
  claim every it in result { candidates.has(it) }
  claim result.any(it => it.is_last_winner) == candidates.any(it => it.is_last_winner)
  claim every waiting in candidates {
    if not result.has(waiting) and not played.has(waiting.key) {
      every it in result { it.is_last_winner or not played.has(it.key) }
    }
  }

  ranked = candidates.sorted_by(
    it => (not it.is_last_winner, played.has(it.key), not it.is_loved_by_both, not it.is_new)
  )
  ranked[..min(ranked.size, max_places)]
}
