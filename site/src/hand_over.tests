// A choice of names to suggest applies to a turn until it's first uncovered.
import json { Json }
import random
import test_tabs { BrowserTab, css, open_tab }
import ./playing {
  add_names, begin, end_turn, judge_all, pass_to_jo, press, set_surname, suggest, top_card,
}
import ./rules/couple { Pool }
import ./rules/names { Kind, find_starter, name_of }
import ./rules/session { Session }
import ./saves { saved_in }

with test_tabs

fn are_twelve_for(kind: Kind, cards: [Text]) -> Bool {
  kinds = cards.filter_map(card => find_starter(name_of(card).key)?.kind)
  cards.size == 12 and kinds.count(it => it == kind or it == :either) == 12
}

// Reads the whole hand, and leaves it as it was.
fn look_through(tab: BrowserTab) -> List<Text> {
  cards = judge_all(tab, _ => "No")
  while tab.is_enabled("Undo") { tab.click("Undo") }
  cards
}

test "a choice at the hand-over applies to the turn that's about to begin" {
  tab = begin()
  for person in ["Sam", "Jo"] {
    press(tab, "I’m {person}")
    add_names(tab, "Ada, Iris", "Add as love")
    end_turn(tab)
  }

  for button in ["We’re both here", "Play round 2"] { press(tab, button) }
  (reloads_before, reloads_after) = each((false, false), (true, false), (false, true))
  if reloads_before { tab.reload() }
  suggest(tab, "Girls’ names")
  if reloads_after { tab.reload() }
  press(tab, "I’m Sam")
  expect are_twelve_for(:girl, look_through(tab))

  press(tab, "End turn")
  suggest(tab, "Boys’ names")
  press(tab, "I’m Jo")
  expect are_twelve_for(:boy, look_through(tab))
}

test "a turn that's been uncovered keeps its hand, even after Hide and a reload" {
  tab = begin()
  press(tab, "I’m Sam")
  first_card = tab.screen()
  press(tab, "Hide")
  tab.reload()
  suggest(tab, "Boys’ names")
  press(tab, "I’m Sam")
  expect tab.screen() == first_card

  cards = look_through(tab)
  suggest(tab, "Girls’ names")
  suggest(tab, "Boys’ names")
  expect look_through(tab) == cards
  pass_to_jo(tab)
  expect are_twelve_for(:boy, look_through(tab))
}

data Stored { session: Session }
Stored is Json { is_saved = true }

// Unlike `look_through`, this saves nothing, and works with the curtain down.
fn saved_hand(tab: BrowserTab) -> List<Text> {
  session = json.decode_saved<Stored>(saved_in(tab)).session
  :turn(turn, _, _) = session.scene() else panic("it's a turn")
  turn.waiting.map(name => name.spelling)
}

// Nobody likes a name here, so every card has to come from the names to suggest.
test "in any two tabs, a hand follows the choice until it's first uncovered, and then stays" {
  set_time_limit(120s)
  tabs = [begin(), open_tab("/")]
  var rng = random.new(each(1, 2)), pool = Pool.everything, turns_done = 0
  var hand = saved_hand(tabs[0]), has_been_seen = false
  for step in 0..100 {
    tab = tabs[rng.below(2)]
    voter = if turns_done % 2 == 0 { "Sam" } else { "Jo" }
    var is_due_a_deal = false
    match rng.below(6) {
      0 => tab.reload()
      1 => set_surname(tab, "Reed {step}")
      2 | 3 => {
        chosen = Pool.all[rng.below(3)]
        suggest(tab, chosen.label)
        is_due_a_deal = chosen != pool and not has_been_seen
        pool = chosen
      }
      _ if tab.texts(css("h1")) == ["Over to {voter}"] => {
        press(tab, "I’m {voter}")
        expect top_card(tab) == hand[0]
        has_been_seen = true
      }
      4 => press(tab, "Hide")
      else => {
        press(tab, "End turn")
        turns_done += 1
        if voter == "Jo" {
          for button in ["We’re both here", "Play round {turns_done / 2 + 1}"] {
            press(tab, button)
          }
        }

        is_due_a_deal = true
        has_been_seen = false
      }
    }

    expect (saved_hand(tab) != hand) == is_due_a_deal
    hand = saved_hand(tab)
    if not has_been_seen and pool != :everything {
      expect are_twelve_for(if pool == :girls { :girl } else { :boy }, hand)
    }
  }

  expect turns_done >= 2
}
