import test_tabs { BrowserTab, css }
import ./playing { both_love, enter, listed, open_reveal, play_out, play_round, press }
import ./rules/samples { ballot_of }

with test_tabs

fn share(names: Str) -> BrowserTab { open_reveal(ballot_of(love: names), ballot_of(maybe: names)) }

test "a knockout is played to a winner, and the bracket follows it" {
  tab = share("Ada Hazel Iris")
  press(tab, "Girls’ knockout")
  expect tab.is_visible("Semifinal · 1 of 2")
  expect tab.texts(css(".place")) == ["Ada", "Iris", "Hazel", "?", "?"]
  press(tab, "Keep Hazel")
  tab.reload()
  expect tab.is_visible("The final · 2 of 2")
  expect tab.texts(css(".playing > .branch > .place")) == ["Ada", "Hazel"]
  press(tab, "Keep Ada")
  expect tab.texts(css("h1")) == ["Ada Okafor"]
  expect tab.texts(css(".place")) == ["Ada", "Iris", "Hazel", "Hazel", "Ada"]
  expect tab.texts(css(".lost")) == ["Iris", "Hazel"]
  expect listed(tab) == "Girls Ada Hazel Iris"
}

test "picks can be undone, all the way back to the list" {
  tab = share("Ada Hazel")
  for button in ["Girls’ knockout", "Keep Ada", "Undo", "Keep Hazel"] { press(tab, button) }
  expect tab.texts(css("h1")) == ["Hazel Okafor"]
  press(tab, "Undo")
  expect tab.is_disabled("Undo")
  press(tab, "Back to the list")
  expect tab.is_visible("2 new names you both like")
}

test "the coin says what it chose, and the winner wears the crown in the next round" {
  tab = share("Ada Iris")
  press(tab, "Girls’ knockout")
  press(tab, "Can’t agree? Toss a coin")
  winner = tab.texts(css("h1 .given"))[0]
  expect tab.is_visible("The coin chose {winner}.")
  press(tab, "Play round 2")
  play_round(tab)
  expect tab.texts(css(".short-list li"))[0] == winner
  expect tab.count(css(`.short-list li:first-child [aria-label="Won the girls’ knockout"]`)) == 1
}

test "a knockout needs two names" {
  tab = share("Ada")
  expect tab.is_visible("There’s a girls’ knockout once you share two names for a girl or either.")
  expect not tab.is_visible("Girls’ knockout")
}

test "a long list still makes a short knockout, which can be skipped" {
  tab = share("Ada Eve Ida Ivy Kai Lily Maya Mia Uma Zoe")
  expect tab.is_visible("8 of its 10 names go in.")
  expect tab.is_visible(
    "A knockout’s places go to its last winner, then names that have never played in a finished "
      + "one, then the rest. In each group, those you both love go first."
  )

  press(tab, "Girls’ knockout")
  expect tab.is_visible("Quarterfinal · 1 of 7")
  press(tab, "Skip to round 2")
  expect tab.is_visible("Over to Sam") and tab.is_visible("Round 2")
}

const ten_names = "Ada Eve Ida Ivy Kai Lily Maya Mia Uma Zoe"

test "the names that one knockout left out play in the next" {
  tab = both_love(ten_names)
  expect enter(tab, :girls) == "Ada Eve Ida Ivy Kai Lily Maya Mia"
  play_out(tab, "Mia")
  if each(true, false) { tab.reload() }
  press(tab, "Play round 2")
  tab.reload()
  play_round(tab)
  expect listed(tab) == "Girls Mia Ada Eve Ida Ivy Lily Maya Uma Zoe Either Kai"
  expect enter(tab, :girls) == "Ada Eve Ida Ivy Kai Mia Uma Zoe"
}

test "a knockout that's left for the list with a winner counts at once" {
  tab = both_love(ten_names)
  expect enter(tab, :girls) == "Ada Eve Ida Ivy Kai Lily Maya Mia"
  play_out(tab, "Mia")
  press(tab, "Back to the list")
  expect enter(tab, :girls) == "Ada Eve Ida Ivy Kai Mia Uma Zoe"
}

test "a knockout doesn't count if it has no winner when it's left" {
  tab = both_love(ten_names)
  entrants = enter(tab, :girls)
  if each(true, false) {
    press(tab, "Keep Mia")
  } else {
    play_out(tab, "Mia")
    press(tab, "Undo")
  }

  if each(true, false) {
    press(tab, "Back to the list")
  } else {
    press(tab, "Skip to round 2")
    play_round(tab)
  }

  expect enter(tab, :girls) == entrants
}

test "a maybe that hasn't played goes in before a love that has, though it isn't new" {
  ballot = ballot_of(love: "Ada Eve Ida Ivy Kai Lily Maya Mia", maybe: "Hazel")
  tab = open_reveal(ballot, ballot)
  expect enter(tab, :girls) == "Ada Eve Ida Ivy Kai Lily Maya Mia"
  play_out(tab, "Mia")
  press(tab, "Play round 2")
  play_round(tab, maybe: "Wren")
  expect tab.texts(css(".fresh .given")) == ["Wren"]
  expect enter(tab, :girls) == "Ada Eve Hazel Ida Ivy Kai Mia Wren"
}

test "the two names in a bout line up, though only one has a meaning" {
  tab = share("Wren Marigold")
  tab.resize(each(390, 1100), 800)
  press(tab, "Girls’ knockout")
  tab.hover(css("h1"))  // A card that's under the pointer is lifted.
  for part in [".given", ".surname"] {
    left = tab.bounding_box(css(".bout button:nth-child(1) {part}"))
    right = tab.bounding_box(css(".bout button:nth-child(2) {part}"))
    expect left.y == right.y and left.height == right.height
  }
}

test "the coin's line goes on Undo, and after a bout that the couple decide" {
  tab = both_love("Ada Iris Nora")
  for button in ["Girls’ knockout", "Can’t agree? Toss a coin"] { press(tab, button) }
  expect tab.is_visible("The coin chose {tab.texts(css(".bout .given"))[1]}.")
  press(tab, "Undo")
  expect tab.is_visible("Semifinal · 1 of 2") and not tab.screen().contains("The coin")
  for button in ["Can’t agree? Toss a coin", "Keep Ada"] { press(tab, button) }
  expect tab.texts(css("h1")) == ["Ada Okafor"] and not tab.screen().contains("coin")
}
