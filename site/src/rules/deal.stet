// Chooses the names for one turn.
import random { Rng }
import ./couple { Pool }
import ./names { Name, find_starter, starters }
import ./taste { Taste, promise }
import ./traits { initial_of }
import ./votes { Person, Votes }

pub const hand_size = 12

// This is under half a hand, so no card is more likely than not to be the partner's.
const max_partners_likes = 5

// These ignore what's been learned, so that a taste can still turn out to be wider.
const wild_cards = 2

pub fn deal(votes: Votes, voter: Person, pool: Pool, seed: Int) -> List<Name> {
  claim result.size <= 12
  claim every name in result {
    votes.by(voter, name.key) is none and not votes.is_vetoed(name.key)
  }

  var rng = random.new(seed)
  var hand = queue(votes, voter, pool, edit rng).filter(name => votes.is_open(voter, name.key))
  hand.truncate(hand_size)
  rng.shuffle(edit hand)
  hand
}

// Every name that could be dealt, starting with those that should be. The end of the queue is only
// reached when fresh names run out. Names that the partner said no to are still dealt then, since
// their absence would give that vote away.
fn queue(votes: Votes, voter: Person, pool: Pool, edit rng: Rng) -> List<Name> {
  var unseen = starters
    .filter(starter => pool.has(starter.kind))
    .map(starter => starter.name())
    .filter(name => votes.is_open(voter, name.key))
  rng.shuffle(edit unseen)

  declined = unseen.filter(name => votes.by(voter.partner(), name.key) == :no)
  fresh = unseen.filter(name => votes.by(voter.partner(), name.key) is none)
  (wild, others) = split(fresh, wild_cards)
  (likes, spare_likes) = split(partners_likes(votes, voter, pool), max_partners_likes)
  likes + wild + varied(by_promise(others, votes)) + spare_likes + declined
}

fn split(names: [Name], count: Size) -> (List<Name>, List<Name>) {
  at = min(count, names.size)
  (names[..at], names[at..])
}

// Loves come before maybes. A name that could have been dealt anyway gets its usual spelling, so
// that the partner's choice of spelling doesn't single it out.
fn partners_likes(votes: Votes, voter: Person, pool: Pool) -> List<Name> {
  var likes = List<Name>()
  for key, mark in votes.ballot(voter.partner()) {
    if mark.vote is not (:love | :maybe) or not votes.is_open(voter, key) { continue }
    likes.push(match find_starter(key) {
      some(starter) if pool.has(starter.kind) => starter.name()
      else => Name { key, spelling: mark.spelling }
    })
  }

  likes.sorted_by(name => votes.by(voter.partner(), name.key) != :love)
}

fn by_promise(names: [Name], votes: Votes) -> List<Name> {
  (one, other) = (Taste(votes.first), Taste(votes.second))
  in_order_of(names, names.map(name => -promise(name.spelling, one, other)))
}

// Takes two names of each initial before a third, so that one liked letter can't fill a hand.
fn varied(names: [Name]) -> List<Name> {
  var counts = Map<Text, Int>(), ranks = List<Int>()
  for name in names {
    edit count = counts.get_or_insert(initial_of(name.spelling), 0)
    ranks.push(count / 2)
    count += 1
  }

  in_order_of(names, ranks)
}

fn in_order_of(names: [Name], ranks: [Int]) -> List<Name> {
  List.filled_by(names.size, i => i).sorted_by(i => ranks[i]).map(i => names[i])
}
