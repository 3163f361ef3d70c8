import ./samples { ballot_of }

test "a lean is measured from the person's own average" {
  // The average is (100 + 60 + 0 + 0 + 2 * 40) / 6, which is 40.
  taste = Taste(ballot_of(love: "Nora", maybe: "Matilda", no: "Owen Evelyn"))
  expect taste.lean(:ending("-a")) == (160 - 2 * 40) / 4
  expect taste.lean(:ending("-n")) == (0 - 2 * 40) / 4
  expect taste.lean(:initial("Z")) == 0
  expect taste.leanings() == [:ending("-a")]
}

test "one liked name isn't yet a leaning, and a veto teaches nothing" {
  taste = Taste(ballot_of(love: "Nora", veto: "Nina Ada"))
  expect taste.leanings().is_empty()
  expect taste == Taste(ballot_of(love: "Nora"))
}

test "common ground is what both lean toward, and such names have the most promise" {
  one = Taste(ballot_of(love: "Hugo Milo Ada Nora", no: "Benjamin Christopher Elizabeth"))
  other = Taste(ballot_of(love: "Santiago Mateo", no: "Ada Nora Isla"))
  expect common_ground(one, other) == [:ending("-o")]
  expect promise("Otto", one, other) > promise("Orla", one, other)
  expect promise("Otto", one, other) == promise("Otto", other, one)
}

test "a name that one would love and the other dislike has less promise than an unknown one" {
  one = Taste(ballot_of(love: "Ada Ava", no: "Benjamin Sebastian"))
  other = Taste(ballot_of(love: "Benjamin Sebastian", no: "Ada Ava"))
  expect promise("Alma", one, other) < promise("Hazel", one, other)
}
