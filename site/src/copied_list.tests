// The text that "Copy the shared list" gives.
import test_tabs { css }
import ./playing { copy_of, open_reveal, play_out, press, win }
import ./rules/samples { ballot_of }

with test_tabs

test "the copied list has both spellings where they differ" {
  tab = open_reveal(ballot_of(love: "Kathryn Otto"), ballot_of(love: "Catherine Otto"))
  expect copy_of(tab) == "Girls\nKathryn Okafor (or spelled Catherine)\n\nBoys\nOtto Okafor"
  expect tab.is_visible("Copied 2 names.")
}

test "wherever it's copied from, a line has each person's spelling, and has it once" {
  set_time_limit(120s)
  (spellings, heading) = each((["Sarah", "Sara"], ""), (["Marigold", "Marygold"], "\nEither\n"))
  (sams, jos) = (spellings[each(0..2)], spellings[each(0..2)])
  tab = open_reveal(ballot_of(love: "{sams} Ada"), ballot_of(love: "Ada", maybe: jos))
  winner = each("", "For a girl: Ada Okafor\n\n")
  if winner != "" {
    for button in ["Girls’ knockout", "Keep Ada"] { press(tab, button) }
  }

  other = if jos == sams { "" } else { " (or spelled {jos})" }
  expect copy_of(tab) == "{winner}Girls\nAda Okafor\n{heading}{sams} Okafor{other}"
}

test "the copy begins with the winners, and is the same from a winner's screen" {
  tab = open_reveal(ballot_of(love: "Kathryn Otto Wren"), ballot_of(love: "Catherine Otto Wren"))
  expected = """
    For a girl: Kathryn Okafor (or spelled Catherine)
    For a boy: Wren Okafor

    Girls
    Kathryn Okafor (or spelled Catherine)

    Boys
    Otto Okafor

    Either
    Wren Okafor
    """

  win(tab, :girls, "Kathryn")
  press(tab, "Boys’ knockout")
  play_out(tab, "Wren")
  if each(false, true) {
    press(tab, "Back to the list")
    expect tab.texts(css(".winners p, .winners .detail"))
      == ["For a girl: Kathryn Okafor", "or spelled Catherine", "For a boy: Wren Okafor"]
    expect tab.texts(css(".fresh .crown + .full-name")) == ["Kathryn Okafor", "Wren Okafor"]
  }

  expect copy_of(tab) == expected and tab.is_visible("Copied 3 names.")
}
