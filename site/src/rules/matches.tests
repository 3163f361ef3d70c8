import ./samples { ballot_of }

test "the winner leads, then the new names, and a name that both love goes before its equals" {
  votes = Votes {
    first: ballot_of(love: "Ada Hugo Iris Leo Nora"),
    second: ballot_of(love: "Hugo Leo", maybe: "Ada Iris Nora"),
  }

  found = matches(votes, ["Ada", "Hugo", "Nora"], Map(), Winners { girls: "Nora" })
  expect found.map(it => it.key) == ["Nora", "Leo", "Iris", "Hugo", "Ada"]
}

test "a match keeps both people's spellings" {
  votes = Votes {
    first: ballot_of(love: "Kathryn Sara"),
    second: ballot_of(love: "Catherine Sara"),
  }

  [differing, agreed] = matches(votes, [], Map(), Winners {}) else panic("there are two matches")
  expect differing.spelling == "Kathryn" and differing.other_spelling == "Catherine"
  expect agreed.spelling == "Sara" and agreed.other_spelling is none
}
