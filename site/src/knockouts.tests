// Playing a knockout, and which names go in. What follows a win is in winners.tests.
import test_tabs { BrowserTab, css }
import ./playing {
  both_love, end_turn, enter, listed, open_reveal, play_out, play_round, press, reload_reveal,
  set_kind, win, winners,
}
import ./rules/samples { ballot_of }

with test_tabs

fn share(names: Str) -> BrowserTab { open_reveal(ballot_of(love: names), ballot_of(maybe: names)) }

// The bouts

test "a knockout is played to a winner, and the bracket follows it" {
  tab = share("Ada Hazel Iris")
  press(tab, "Girls’ knockout")
  expect tab.is_visible("Semifinal · 1 of 2")
  expect tab.texts(css(".place")) == ["Ada", "Iris", "Hazel", "?", "?"]
  press(tab, "Keep Hazel")
  tab.reload()
  expect tab.is_visible("The final · 2 of 2")
  expect tab.texts(css(".playing > .branch > .place")) == ["Ada", "Hazel"]
  press(tab, "Keep Ada")
  expect tab.texts(css("h1")) == ["Ada Okafor"]
  expect tab.texts(css(".place")) == ["Ada", "Iris", "Hazel", "Hazel", "Ada"]
  expect tab.texts(css(".lost")) == ["Iris", "Hazel"]
  expect listed(tab) == "Girls Ada Hazel Iris"
}

test "picks can be undone, all the way back to the list" {
  tab = share("Ada Hazel")
  for button in ["Girls’ knockout", "Keep Ada", "Undo", "Keep Hazel"] { press(tab, button) }
  expect tab.texts(css("h1")) == ["Hazel Okafor"]
  press(tab, "Undo")
  expect tab.is_disabled("Undo")
  press(tab, "Back to the list")
  expect tab.is_visible("2 new names you both like")
}

test "the coin says what it chose, and the winner wears the crown in the next round" {
  tab = share("Ada Iris")
  press(tab, "Girls’ knockout")
  press(tab, "Can’t agree? Toss a coin")
  winner = tab.texts(css("h1 .given"))[0]
  expect tab.is_visible("The coin chose {winner}.")
  press(tab, "Play round 2")
  play_round(tab)
  expect tab.texts(css(".short-list li"))[0] == winner
  expect tab.count(css(`.short-list li:first-child [aria-label="Won the girls’ knockout"]`)) == 1
}

test "the coin's line goes on Undo, and after a bout that the couple decide" {
  tab = both_love("Ada Iris Nora")
  for button in ["Girls’ knockout", "Can’t agree? Toss a coin"] { press(tab, button) }
  expect tab.is_visible("The coin chose {tab.texts(css(".bout .given"))[1]}.")
  press(tab, "Undo")
  expect tab.is_visible("Semifinal · 1 of 2") and not tab.screen().contains("The coin")
  for button in ["Can’t agree? Toss a coin", "Keep Ada"] { press(tab, button) }
  expect tab.texts(css("h1")) == ["Ada Okafor"] and not tab.screen().contains("coin")
}

test "the bouts and the winner's screen say which knockout it is" {
  tab = both_love("Ada Otto Wren")
  title = each("Girls’ knockout", "Boys’ knockout")
  press(tab, title)
  expect tab.texts(css(".contest")) == [title]
  play_out(tab, "Wren")
  tab.reload()
  expect tab.texts(css(".contest, h1")) == [title, "Wren Okafor"]
}

test "the two names in a bout line up, though only one has a meaning" {
  tab = share("Wren Marigold")
  tab.resize(each(390, 1100), 800)
  press(tab, "Girls’ knockout")
  tab.hover(css("h1"))  // A card that's under the pointer is lifted.
  for part in [".given", ".surname"] {
    left = tab.bounding_box(css(".bout button:nth-child(1) {part}"))
    right = tab.bounding_box(css(".bout button:nth-child(2) {part}"))
    expect left.y == right.y and left.height == right.height
  }
}

// Which names fit

const girls_hint = "There’s a girls’ knockout once you share two names for a girl or either."
const boys_hint = "There’s a boys’ knockout once you share two names for a boy or either."

test "each knockout has its own kind and either, and a change of kind changes no vote" {
  set_time_limit(120s)
  tab = both_love("Ada Iris Otto Hugo Wren Marigold")
  expect enter(tab, :girls) == "Ada Iris Marigold Wren"
  press(tab, "Back to the list")
  expect enter(tab, :boys) == "Hugo Marigold Otto Wren"
  press(tab, "Back to the list")
  set_kind(tab, "Marigold", "For a girl")
  reload_reveal(tab)
  expect enter(tab, :boys) == "Hugo Otto Wren"
  press(tab, "Skip to round 2")
  for person in ["Sam", "Jo"] {
    press(tab, "I’m {person}")
    press(tab, "My votes")
    expect tab.is_visible("6 votes so far") and tab.count(css("select.vote-love")) == 6
    for word in ["girl", "boy", "either"] { expect not tab.screen().lower_ascii().contains(word) }
    end_turn(tab)
  }
}

test "a knockout with fewer than two names has a hint in place of its button" {
  tab = both_love("Ada Otto")
  expect tab.texts(css(".contests > div")) == [girls_hint, boys_hint] and winners(tab).is_empty()
  set_kind(tab, "Otto", "For either")
  expect tab.texts(css(".contests > div")) == ["Girls’ knockout", boys_hint]
  expect enter(tab, :girls) == "Ada Otto"
}

test "a knockout needs two names" {
  tab = share("Ada")
  expect tab.is_visible(girls_hint)
  expect not tab.is_visible("Girls’ knockout")
}

// The eight places

const ten_names = "Ada Eve Ida Ivy Kai Lily Maya Mia Uma Zoe"

test "a long list still makes a short knockout, which can be skipped" {
  tab = share(ten_names)
  expect tab.is_visible("8 of its 10 names go in.")
  expect tab.is_visible(
    "A knockout’s places go to its last winner, then names that have never played in a finished "
      + "one, then the rest. In each group, those you both love go first."
  )

  press(tab, "Girls’ knockout")
  expect tab.is_visible("Quarterfinal · 1 of 7")
  press(tab, "Skip to round 2")
  expect tab.is_visible("Over to Sam") and tab.is_visible("Round 2")
}

test "the names that one knockout left out play in the next" {
  tab = both_love(ten_names)
  expect enter(tab, :girls) == "Ada Eve Ida Ivy Kai Lily Maya Mia"
  play_out(tab, "Mia")
  if each(true, false) { tab.reload() }
  press(tab, "Play round 2")
  tab.reload()
  play_round(tab)
  expect listed(tab) == "Girls Mia Ada Eve Ida Ivy Lily Maya Uma Zoe Either Kai"
  expect enter(tab, :girls) == "Ada Eve Ida Ivy Kai Mia Uma Zoe"
}

test "a knockout that's left for the list with a winner counts at once" {
  tab = both_love(ten_names)
  expect enter(tab, :girls) == "Ada Eve Ida Ivy Kai Lily Maya Mia"
  play_out(tab, "Mia")
  press(tab, "Back to the list")
  expect enter(tab, :girls) == "Ada Eve Ida Ivy Kai Mia Uma Zoe"
}

test "a knockout doesn't count if it has no winner when it's left" {
  tab = both_love(ten_names)
  entrants = enter(tab, :girls)
  if each(true, false) {
    press(tab, "Keep Mia")
  } else {
    play_out(tab, "Mia")
    press(tab, "Undo")
  }

  if each(true, false) {
    press(tab, "Back to the list")
  } else {
    press(tab, "Skip to round 2")
    play_round(tab)
  }

  expect enter(tab, :girls) == entrants
}

test "a maybe that hasn't played goes in before a love that has, though it isn't new" {
  ballot = ballot_of(love: "Ada Eve Ida Ivy Kai Lily Maya Mia", maybe: "Hazel")
  tab = open_reveal(ballot, ballot)
  expect enter(tab, :girls) == "Ada Eve Ida Ivy Kai Lily Maya Mia"
  play_out(tab, "Mia")
  press(tab, "Play round 2")
  play_round(tab, maybe: "Wren")
  expect tab.texts(css(".fresh .given")) == ["Wren"]
  expect enter(tab, :girls) == "Ada Eve Hazel Ida Ivy Kai Mia Wren"
}

test "a win among the boys gives no place among the girls, and doesn't count as playing there" {
  ballot = ballot_of(love: "Ada Eve Ida Iris Ivy Lily Mia Uma Zoe", maybe: "Wren Otto")
  tab = open_reveal(ballot, ballot)
  win(tab, :boys, "Wren")
  expect enter(tab, :girls) == "Ada Eve Ida Iris Ivy Lily Mia Uma"
  play_out(tab, "Uma")
  if each(false, true) {
    for button in ["Undo", "Back to the list"] { press(tab, button) }
    expect winners(tab) == ["For a boy: Wren Okafor"]
    expect enter(tab, :girls) == "Ada Eve Ida Iris Ivy Lily Mia Uma"
  } else {
    press(tab, "Back to the list")
    expect winners(tab) == ["For a girl: Uma Okafor", "For a boy: Wren Okafor"]
    expect enter(tab, :girls) == "Ada Eve Ida Iris Ivy Uma Wren Zoe"
  }
}
