import ./samples { ballot_of }
import ./votes { Vote }

fn spellings(hand: [Name]) -> List<Text> { hand.map(name => name.spelling) }

test "a first hand is twelve different names from the chosen pool" (seed: Int) {
  hand = deal(Votes {}, :first, :girls, seed)
  expect Set.of(spellings(hand)).size == 12
  expect hand.all(name => find_starter(name.key)?.kind is some(:girl | :either))
}

test "five of the partner's likes are mixed in, loves first, at no fixed place" {
  loves = "Ada Hugo Marigold Iris Leo"
  votes = Votes { first: ballot_of(love: loves, maybe: "Nora Otto", no: "Max", veto: "Kai") }
  var places = Set<Int>()
  for seed in 0..20 {
    hand = deal(votes, :second, :everything, seed)
    theirs = hand.filter(name => votes.first.has(name.key))
    expect spellings(theirs).sorted() == ["Ada", "Hugo", "Iris", "Leo", "Marigold"]
    for place, name in hand {
      if votes.first.has(name.key) { places.add(place) }
    }
  }

  expect places.size == 12
}

test "a late love goes ahead of earlier maybes" {
  var votes = Votes { first: ballot_of(maybe: "Ada Hugo Iris Leo Nora Otto") }
  votes.cast(:first, Name { key: "Wren", spelling: "Wren" }, :love)
  expect spellings(deal(votes, :second, :everything, 1)).has("Wren")
}

test "a partner's like is dealt in its usual spelling, unless it's from outside the pool" {
  hand = spellings(deal(Votes { first: ballot_of(love: "Kathryn Reece") }, :second, :girls, 1))
  expect hand.has("Catherine") and hand.has("Reece")
}

test "a liked initial doesn't fill the hand" {
  ballot = ballot_of(love: "Max Maya Matilda Miles Milo", no: "Ada Leo Owen Beatrice Hazel")
  hand = deal(Votes { first: ballot, second: ballot }, :first, :everything, each(0..10))
  expect 2 <= hand.count(name => name.spelling.starts_with("M")) <= 4
}

// Plays whole rounds, in which `judge` gives each vote.
fn play(rounds: Int, pool: Pool, seed: Int, judge: fn(Person, Str) -> Vote) -> Votes {
  var votes = Votes {}
  for round in 0..rounds {
    for voter in Person.all {
      for name in deal(votes, voter, pool, seed * 1000 + round * 2 + Int(voter)) {
        expect votes.by(voter, name.key) is none
        votes.cast(voter, name, judge(voter, name.spelling))
      }
    }
  }

  votes
}

fn picky_vote(voter: Person, spelling: Str) -> Vote {
  is_liked = if voter == :first { spelling.size <= 4 } else { spelling.ends_with("a") }
  if is_liked { :love } else { :no }
}

test "the queue finds what two picky people share, far sooner than chance would" {
  // Under a tenth of the names are short and end in a. So if both judged the same 48 random names,
  // they'd share fewer than 5.
  pleasing = starters.count(s => Person.all.all(p => picky_vote(p, s.spellings[0]) == :love))
  expect pleasing * 10 < starters.size
  expect play(4, :everything, each(0..5), picky_vote).shared().size >= 10
}

test "in the end, both are asked about every name in the pool" {
  votes = play(20, :boys, 1, picky_vote)
  pool_size = starters.count(starter => starter.kind != :girl)
  expect votes.first.size == pool_size and votes.second.size == pool_size
  expect deal(votes, :first, :boys, 1).is_empty()
}
