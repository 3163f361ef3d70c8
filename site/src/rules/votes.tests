import ./names { name_of }
import ./samples { ballot_of }

test "a name is shared only when both have said love or maybe" {
  votes = Votes {
    first: ballot_of(love: "Ada Iris Hugo Leo", maybe: "Nora Otto", no: "Max"),
    second: ballot_of(love: "Ada Nora Max Kai", maybe: "Otto", no: "Iris", veto: "Hugo"),
  }

  expect votes.shared() == ["Ada", "Nora", "Otto"]
}

test "votes for two spellings of a name meet" {
  var votes = Votes { first: ballot_of(love: "Kathryn"), second: ballot_of(maybe: "Catherine") }
  expect votes.shared() == ["Catherine"]
  votes.cast(:second, name_of("Katherine"), :veto)
  expect votes.shared().is_empty() and votes.is_vetoed("Catherine")
  votes.withdraw(:second, "Catherine")
  expect votes.is_open(:second, "Catherine") and not votes.is_open(:first, "Catherine")
}
