import test_tabs { BrowserTab, css }
import ./playing {
  both_love, end_turn, enter, play_out, press, reload_reveal, set_kind, suggest, win, winners,
}

with test_tabs

const girls_hint = "There’s a girls’ knockout once you share two names for a girl or either."
const boys_hint = "There’s a boys’ knockout once you share two names for a boy or either."

test "each knockout has its own kind and either, and a change of kind changes no vote" {
  set_time_limit(120s)
  tab = both_love("Ada Iris Otto Hugo Wren Marigold")
  expect enter(tab, :girls) == "Ada Iris Marigold Wren"
  press(tab, "Back to the list")
  expect enter(tab, :boys) == "Hugo Marigold Otto Wren"
  press(tab, "Back to the list")
  set_kind(tab, "Marigold", "For a girl")
  reload_reveal(tab)
  expect enter(tab, :boys) == "Hugo Otto Wren"
  press(tab, "Skip to round 2")
  for person in ["Sam", "Jo"] {
    press(tab, "I’m {person}")
    press(tab, "My votes")
    expect tab.is_visible("6 votes so far") and tab.count(css("select.vote-love")) == 6
    for word in ["girl", "boy", "either"] { expect not tab.screen().lower_ascii().contains(word) }
    end_turn(tab)
  }
}

test "a knockout with fewer than two names has a hint in place of its button" {
  tab = both_love("Ada Otto")
  expect tab.texts(css(".contests > div")) == [girls_hint, boys_hint] and winners(tab).is_empty()
  set_kind(tab, "Otto", "For either")
  expect tab.texts(css(".contests > div")) == ["Girls’ knockout", boys_hint]
  expect enter(tab, :girls) == "Ada Otto"
}

test "the bouts and the winner's screen say which knockout it is" {
  tab = both_love("Ada Otto Wren")
  title = each("Girls’ knockout", "Boys’ knockout")
  press(tab, title)
  expect tab.texts(css(".contest")) == [title]
  play_out(tab, "Wren")
  tab.reload()
  expect tab.texts(css(".contest, h1")) == [title, "Wren Okafor"]
}

fn bold_buttons(tab: BrowserTab) -> List<Text> { tab.texts(css("main button.primary")) }

test "a winner's screen leads back to the list until the other knockout has a winner" {
  tab = both_love("Ada Iris Otto Hugo")
  girls_and_boys = [("Girls’ knockout", "Keep Ada"), ("Boys’ knockout", "Keep Otto")]
  first = each(0, 1)
  for (at, bold) in [(first, "Back to the list"), (1 - first, "Play round 2")] {
    (knockout, choice) = girls_and_boys[at]
    for button in [knockout, choice] { press(tab, button) }
    expect bold_buttons(tab) == [bold]
    press(tab, "Back to the list")
  }
}

test "a winner's screen leads to the next round if the list wouldn't offer the other knockout" {
  (names, setting, bold) = each(
    ("Ada Iris Otto Hugo", "Girls’ names", "Play round 2"),
    ("Ada Iris", "All names", "Play round 2"),
    ("Ada Iris Otto", "All names", "Play round 2"),
    ("Ada Otto Wren", "All names", "Back to the list"),
    ("Ada Iris Otto Hugo", "Boys’ names", "Back to the list"),
  )

  tab = both_love(names)
  for button in ["Girls’ knockout", "Keep Ada"] { press(tab, button) }
  suggest(tab, setting)
  expect bold_buttons(tab) == [bold]
}

test "the other knockout is waiting again once its winner no longer fits" {
  tab = both_love("Ada Otto Hugo Wren")
  win(tab, :boys, "Wren")
  set_kind(tab, "Wren", "For a girl")
  for button in ["Girls’ knockout", "Keep Ada"] { press(tab, button) }
  expect bold_buttons(tab) == ["Back to the list"]
}
