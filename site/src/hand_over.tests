// A choice of names to suggest applies to a turn until it's first uncovered.
import test_tabs { BrowserTab }
import ./app
import ./playing { add_names, begin, judge_all, open_saved_turn, pass_to_jo, press, suggest }
import ./rules/names { Kind, find_starter, name_of }

with test_tabs

fn are_twelve_for(kind: Kind, cards: [Text]) -> Bool {
  kinds = cards.filter_map(card => find_starter(name_of(card).key)?.kind)
  cards.size == 12 and kinds.count(it => it == kind or it == :either) == 12
}

// Reads the whole hand, and leaves it as it was.
fn look_through(tab: BrowserTab) -> List<Text> {
  cards = judge_all(tab, _ => "No")
  while tab.is_enabled("Undo") { tab.click("Undo") }
  cards
}

test "a choice at the hand-over applies to the turn that's about to begin" {
  tab = begin()
  for person in ["Sam", "Jo"] {
    press(tab, "I’m {person}")
    add_names(tab, "Ada, Iris", "Add as love")
    for button in ["Cards", "End turn"] { press(tab, button) }
  }

  for button in ["We’re both here", "Play round 2"] { press(tab, button) }
  (reloads_before, reloads_after) = each((false, false), (true, false), (false, true))
  if reloads_before { tab.reload() }
  suggest(tab, "Girls’ names")
  if reloads_after { tab.reload() }
  press(tab, "I’m Sam")
  expect are_twelve_for(:girl, look_through(tab))

  press(tab, "End turn")
  suggest(tab, "Boys’ names")
  press(tab, "I’m Jo")
  expect are_twelve_for(:boy, look_through(tab))
}

test "a turn that's been uncovered keeps its hand, even after Hide and a reload" {
  tab = begin()
  press(tab, "I’m Sam")
  first_card = tab.screen()
  press(tab, "Hide")
  tab.reload()
  suggest(tab, "Boys’ names")
  press(tab, "I’m Sam")
  expect tab.screen() == first_card

  cards = look_through(tab)
  suggest(tab, "Girls’ names")
  suggest(tab, "Boys’ names")
  expect look_through(tab) == cards
  pass_to_jo(tab)
  expect are_twelve_for(:boy, look_through(tab))
}

test "a turn that an earlier version saved keeps its hand" {
  tab = open_saved_turn(:first, "Ada Iris")
  suggest(tab, "Boys’ names")
  press(tab, "I’m Sam")
  expect look_through(tab) == ["Ada", "Iris"]
}
