// The box and buttons of Add names, and what becomes of a name once it's added. How a list is read
// is in list_text.tests, and the warnings about one are in list_notes.tests.
import test_tabs { css }
import ./playing {
  add_names, change_vote, finish_round, judge_all, my_votes, pass_to_jo, press, resume, type_names,
}
import ./rules/samples { ballot_of }

with test_tabs

test "added names turn up among the partner's cards, and can be shared" {
  tab = resume(:first, "Ada")
  add_names(tab, "marigold, Tycho", "Add as love")
  expect tab.is_visible("Saved as “Love”: Marigold, Tycho")
  expect tab.value("Names of your own") == "" and tab.is_disabled("Add as love")
  pass_to_jo(tab)
  seen = judge_all(tab, name => if name == "Marigold" { "Maybe" } else { "No" })
  expect seen.size == 12 and seen.has("Tycho")
  finish_round(tab)
  expect tab.texts(css(".fresh .front > *")) == ["Marigold Okafor", "For either"]
}

test "nothing typed or saved is left behind for the partner" {
  tab = resume(:first, "Ada")
  add_names(tab, "Tycho", "Add as veto")
  tab.type("Names of your own", "Marig")
  pass_to_jo(tab)
  tab.click("Add names")
  expect tab.value("Names of your own") == "" and not tab.screen().contains("Tycho")
}

test "a half-typed list waits behind the curtain" {
  tab = resume(:first, "Ada")
  type_names(tab, "Tycho, Marig")
  tab.hide()
  tab.show()
  press(tab, "I’m Sam")
  expect tab.value("Names of your own") == "Tycho, Marig"
}

test "a name can be added as only a maybe" {
  tab = resume(:first, "Ada")
  add_names(tab, "Tycho", "Add as maybe")
  expect tab.is_visible("Saved as “Maybe”: Tycho")
}

test "adding names looks the same however the partner has voted" {
  var screens = Set<(Text, Text)>()
  for jo in [ballot_of(), ballot_of(veto: "Mary Maria"), ballot_of(love: "Marie Mariah")] {
    tab = resume(:first, "Iris", jo: jo)
    type_names(tab, "Mary, Marie, Mariah")
    before = tab.screen()
    tab.click("Add as love")
    _ = screens.add((before, tab.screen()))
    tab.close()
  }

  expect screens.size == 1
}

test "the three buttons share one row evenly" {
  set_time_limit(120s)
  tab = resume(:first, "Iris")
  tab.click("Add names")
  for width in [340, 390, 1000] {
    tab.resize(width, 800)
    love = tab.bounding_box("Add as love")
    for label in ["Add as maybe", "Add as veto"] {
      box = tab.bounding_box(label)
      expect box.y == love.y and box.height == love.height and (box.width - love.width).abs() < 1.0
      expect not tab.overflows_horizontally(label)
    }
  }
}

test "a list that isn't added is gone by the next turn" {
  tab = resume(:first, "Ada")
  type_names(tab, "Otto, Hugo")
  pass_to_jo(tab)
  finish_round(tab)
  for button in ["Play round 2", "I’m Sam", "Add names"] { press(tab, button) }
  expect tab.value("Names of your own") == ""
  tab.click("My votes")
  expect tab.is_visible("0 votes so far")
}

test "spellings that are already saved stay as they are" {
  tab = resume(:first, "Ada", sam: ballot_of(love: "MARIGOLD -Tycho."))
  add_names(tab, "Otto", "Add as love")
  change_vote(tab, "MARIGOLD", "Maybe")
  expect my_votes(tab) == ["Otto: love", "-Tycho.: love", "MARIGOLD: maybe"]
}
