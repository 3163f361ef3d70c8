// Undo in a turn: which vote it takes back, and the spelling that the card comes back in.
import random
import test_tabs { open_tab }
import ./playing { add_names, change_vote, my_votes, offered, press, reload_turn, resume, top_card }

with test_tabs

test "Undo brings the cards back in order" {
  tab = resume(:first, "Ada Hugo")
  expect tab.is_disabled("Undo")
  press(tab, "Veto")
  press(tab, "Love")
  press(tab, "Undo")
  expect top_card(tab) == "Hugo"
  press(tab, "Undo")
  expect top_card(tab) == "Ada" and tab.is_visible("0 of 2 done")
}

test "Undo counts each of two quick taps" {
  tab = resume(:first, "Ada Hugo Iris")
  for _ in 0..3 { press(tab, "Love") }
  for _ in 0..2 { tab.click("Undo") }
  expect top_card(tab) == "Hugo"
}

test "Undo leaves the other votes in their order" {
  tab = resume(:first, "Ada Hugo")
  press(tab, "Love")
  add_names(tab, "Tycho, Marigold, Otto", "Add as love")
  for button in ["Cards", "Undo"] { press(tab, button) }
  expect my_votes(tab) == ["Otto: love", "Marigold: love", "Tycho: love"]
}

test "Undo passes over a card that was vetoed somewhere else, even after a reload" {
  tab = resume(:first, "Otto Ada Hugo")
  for vote in ["No", "Maybe"] { press(tab, vote) }
  if each(true, false) {
    add_names(tab, "Ada", "Add as veto")
  } else {
    change_vote(tab, "Ada", "Veto")
  }

  reload_turn(tab)
  press(tab, "Undo")
  expect top_card(tab) == "Otto" and tab.is_visible("1 of 3 done") and tab.is_disabled("Undo")
  before = tab.screen()
  tab.press("u")
  expect tab.screen() == before
  expect my_votes(tab) == ["Ada: veto"]
}

test "a veto can be undone if it was given on the card, and not if it was typed" {
  tab = resume(:first, "Ada Hugo")
  add_names(tab, "Ada", "Add as veto")
  tab.click("Cards")
  expect top_card(tab) == "Hugo" and tab.is_disabled("Undo")
  for button in ["Veto", "Undo"] { press(tab, button) }
  expect top_card(tab) == "Hugo" and tab.is_visible("1 of 2 done")
  expect my_votes(tab) == ["Ada: veto"]
}

test "each card comes back in the spelling that it was voted in" {
  tab = resume(:first, "Catherine Caitlin Ada")
  for button in ["Kathryn", "Love", "Katelyn", "Maybe"] { press(tab, button) }
  if each(false, true) { reload_turn(tab) }
  press(tab, "Undo")
  expect top_card(tab) == "Katelyn"
  press(tab, "Undo")
  expect top_card(tab) == "Kathryn" and offered(tab) == ["Catherine", "Katherine", "Kathryn"]
  press(tab, "Love")
  expect top_card(tab) == "Katelyn" and my_votes(tab) == ["Kathryn: love"]
}

// Kathrin is a partner's own spelling, so it's offered only because it's the one that was dealt.
test "after any votes and reloads, in either of two tabs, Undo restores the card that was voted on" {
  set_time_limit(120s)
  tabs = [resume(:first, "Kathrin Caitlin Sarah Sophia"), open_tab("/")]
  var rng = random.new(each(1, 2)), tab = tabs[0], undos = 0

  // Each card as it was when it got its vote. The latest is last.
  var voted = List<(Text, List<Text>)>()
  for _ in 0..120 {
    match rng.below(8) {
      0 => reload_turn(tab)
      1 => {
        tab = tabs[rng.below(2)]
        if tab.is_visible("I’m Sam") { press(tab, "I’m Sam") }
      }
      2 if voted.size < 4 => tab.click(offered(tab)[rng.below(offered(tab).size)])
      3 | 4 | 5 if voted.size < 4 => {
        tab.click(offered(tab)[rng.below(offered(tab).size)])
        voted.push((top_card(tab), offered(tab)))
        press(tab, ["Love", "Maybe", "No", "Veto"][rng.below(4)])
      }
      else => if voted.pop() is some(card) {
        press(tab, "Undo")
        expect (top_card(tab), offered(tab)) == card
        undos += 1
      }
    }
  }

  expect undos >= 10
}

test "a spelling that's chosen outlasts the curtain, and one that was voted in outlasts a reload" {
  tab = resume(:first, "Catherine Ada")
  for button in ["Kathryn", "Love", "Undo", "Katherine", "Hide", "I’m Sam"] { press(tab, button) }
  expect top_card(tab) == "Katherine"
  reload_turn(tab)
  expect top_card(tab) == "Kathryn" and my_votes(tab).is_empty()
  for button in ["Katherine", "Maybe", "Undo"] { press(tab, button) }
  expect top_card(tab) == "Katherine"
}

test "a spelling that's chosen waits while an earlier card is undone" {
  tab = resume(:first, "Ada Catherine")
  for button in ["Love", "Kathryn", "Undo"] { press(tab, button) }
  expect top_card(tab) == "Ada"
  press(tab, "No")
  expect top_card(tab) == "Kathryn"
}

test "a spelling that was chosen in one tab doesn't override a later vote from another" {
  (here, there) = (resume(:first, "Catherine Ada"), open_tab("/"))
  press(here, "Kathryn")
  if each(false, true) {
    // The choice is used for a vote, which the other tab replaces and takes back.
    press(here, "Love")
    for button in ["I’m Sam", "Undo", "Katherine", "Love", "Undo"] { press(there, button) }
    press(here, "I’m Sam")
  } else {
    // The choice is never used, and this tab takes back the other's vote.
    for button in ["I’m Sam", "Katherine", "Love"] { press(there, button) }
    for button in ["I’m Sam", "Undo"] { press(here, button) }
  }

  expect top_card(here) == "Katherine"
}
