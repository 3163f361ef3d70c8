// Saving in Settings. Start over is in erasing.tests, and a hidden knockout in winners.tests.
import json { Json }
import random
import test_tabs { BrowserTab, css, open_tab, role }
import ./playing {
  add_names, begin, both_love, copy_of, end_turn, judge_all, my_votes, open_reveal, pass_to_jo,
  press, resume, set_surname, suggest, top_card,
}
import ./rules/couple { Pool }
import ./rules/names { Kind, find_starter, name_of }
import ./rules/samples { ballot_of }
import ./rules/session { Session }
import ./saves { saved_in }

with test_tabs

// The two people's names

fn retype_names(tab: BrowserTab, for_sam: Str, for_jo: Str) {
  tab.click("Settings")
  tab.type("Sam’s name", for_sam)
  tab.type("Jo’s name", for_jo)
}

test "exchanging the two names is refused, and each person keeps their own votes" {
  tab = open_reveal(ballot_of(love: "Otto", veto: "Ada"), ballot_of(love: "Hugo"))
  saved = saved_in(tab)
  retype_names(tab, "Jo", "Sam")
  tab.type("Baby’s surname", "Reed")
  tab.type("Names to suggest", "Boys’ names")
  tab.click("Save")
  expect saved_in(tab) == saved
  expect tab.has_text(role(:alert), "Sam can’t take the name Jo")

  for button in ["Cancel", "Play round 2"] { press(tab, button) }
  expect tab.is_visible("Over to Sam")
  press(tab, "I’m Sam")
  expect tab.texts(css("h2"))[0].ends_with(" Okafor")
  expect my_votes(tab) == ["Ada: veto", "Otto: love"]
  pass_to_jo(tab)
  expect my_votes(tab) == ["Hugo: love"]
}

test "in a turn, neither person can take the other's name, however it's typed" {
  (for_sam, for_jo, reason) = each(
    (" jo ", "Samuel", "Sam can’t take the name Jo, since Sam’s votes would then show as Jo’s."),
    ("Joanna", "SAM", "Jo can’t take the name Sam, since Jo’s votes would then show as Sam’s."),
    ("Alex", "alex", "Use two different names, so that you can tell whose turn it is."),
    (" ", "Jo", "Please give both of your names."),
  )

  tab = resume(:first, "Ada")
  retype_names(tab, for_sam, for_jo)
  tab.click("Save")
  expect tab.is_visible(reason)
  tab.reload()
  expect tab.is_visible("Over to Sam") and tab.is_visible("No peeking, Jo. These votes are secret.")
}

test "a person who corrects their name keeps their votes and their place" {
  name = each("Samantha", "SAM")
  tab = resume(:first, "Ada", sam: ballot_of(love: "Otto"), jo: ballot_of(love: "Hugo"))
  retype_names(tab, name, "Jo")
  tab.type("Baby’s surname", "Reed")
  tab.click("Save")
  expect tab.is_visible("{name}’s turn") and tab.texts(css("h2")) == ["Ada Reed"]
  expect my_votes(tab) == ["Otto: love"]
  tab.click("Settings")
  expect tab.value("{name}’s name") == name and tab.value("Jo’s name") == "Jo"
}

test "Settings says that the order is fixed, and its labels keep to the saved names" {
  tab = resume(:second, "Ada")
  retype_names(tab, "Alex", "Kim")
  expect tab.value("Sam’s name") == "Alex" and tab.value("Jo’s name") == "Kim"
  expect tab.screen().contains("The order of turns is fixed.")
  expect not tab.screen().contains("Who goes")
}

test "long names fit Settings on a small phone" {
  set_time_limit(120s)
  long = "W".repeat(24)
  tab = resume(:first, "Ada")
  tab.resize(340, 640)
  retype_names(tab, long, "Jo")
  for button in ["Save", "Settings"] { press(tab, button) }
  tab.type("{long}’s name", "Sam")
  tab.type("Jo’s name", long)
  tab.click("Save")
  expect tab.has_text(role(:alert), long) and not tab.overflows_horizontally(css("form"))
}

test "a save is checked against a name that another tab has just corrected" {
  tab = resume(:first, "Ada")
  retype_names(tab, "Alex", "Jo")
  other = open_tab("/")
  retype_names(other, "Sam", "Alex")
  other.click("Save")
  tab.click("Save")
  expect tab.has_text(role(:alert), "Sam can’t take the name Alex")
  tab.reload()
  expect tab.is_visible("Over to Sam")
}

// The surname

test "a new surname shows on the cards, and the votes are kept" {
  tab = resume(:first, "Ada Hugo")
  press(tab, "Love")
  for (surname, button) in [("Reed-Okafor", "Save"), ("Mistake", "Cancel")] {
    tab.click("Settings")
    tab.type("Baby’s surname", surname)
    tab.click(button)
  }

  expect tab.texts(css("h2")) == ["Hugo Reed-Okafor"] and tab.is_visible("1 of 2 done")
}

test "a card's remark follows the surname" {
  tab = resume(:first, "Alice")
  for (surname, shown) in [
    ("Smith", "Alice Smith/Runs into the surname when said quickly"),
    ("Adams", "Alice Adams/Matching initials: A.A."),
    ("", "Alice"),
  ] {
    set_surname(tab, surname)
    expect tab.texts(css(".name-card h2, .remark")).join("/") == shown
  }
}

test "with no surname, the winner's screen and the copy have just the names" {
  tab = both_love("Ada Iris")
  set_surname(tab, "")
  for button in ["Girls’ knockout", "Keep Ada"] { press(tab, button) }
  expect tab.texts(css("h1")) == ["Ada"] and tab.is_visible("“Please welcome Ada.”")
  expect copy_of(tab) == "For a girl: Ada\n\nGirls\nAda\nIris"
}

// The names to suggest, which apply to a turn until it's first uncovered

test "a change of names to suggest begins with the next turn" {
  tab = resume(:first, "Ada")
  suggest(tab, "Boys’ names")
  pass_to_jo(tab)
  seen = judge_all(tab, _ => "No")
  expect seen.count(name => find_starter(name)?.kind is some(:boy | :either)) == 12
}

fn are_twelve_for(kind: Kind, cards: [Text]) -> Bool {
  kinds = cards.filter_map(card => find_starter(name_of(card).key)?.kind)
  cards.size == 12 and kinds.count(it => it == kind or it == :either) == 12
}

// Reads the whole hand, and leaves it as it was.
fn look_through(tab: BrowserTab) -> List<Text> {
  cards = judge_all(tab, _ => "No")
  while tab.is_enabled("Undo") { tab.click("Undo") }
  cards
}

test "a choice at the hand-over applies to the turn that's about to begin" {
  tab = begin()
  for person in ["Sam", "Jo"] {
    press(tab, "I’m {person}")
    add_names(tab, "Ada, Iris", "Add as love")
    end_turn(tab)
  }

  for button in ["We’re both here", "Play round 2"] { press(tab, button) }
  (reloads_before, reloads_after) = each((false, false), (true, false), (false, true))
  if reloads_before { tab.reload() }
  suggest(tab, "Girls’ names")
  if reloads_after { tab.reload() }
  press(tab, "I’m Sam")
  expect are_twelve_for(:girl, look_through(tab))

  press(tab, "End turn")
  suggest(tab, "Boys’ names")
  press(tab, "I’m Jo")
  expect are_twelve_for(:boy, look_through(tab))
}

test "a turn that's been uncovered keeps its hand, even after Hide and a reload" {
  tab = begin()
  press(tab, "I’m Sam")
  first_card = tab.screen()
  press(tab, "Hide")
  tab.reload()
  suggest(tab, "Boys’ names")
  press(tab, "I’m Sam")
  expect tab.screen() == first_card

  cards = look_through(tab)
  suggest(tab, "Girls’ names")
  suggest(tab, "Boys’ names")
  expect look_through(tab) == cards
  pass_to_jo(tab)
  expect are_twelve_for(:boy, look_through(tab))
}

data Stored { session: Session }
Stored is Json { is_saved = true }

// Unlike `look_through`, this saves nothing, and works with the curtain down.
fn saved_hand(tab: BrowserTab) -> List<Text> {
  session = json.decode_saved<Stored>(saved_in(tab)).session
  :turn(turn, _, _) = session.scene() else panic("it's a turn")
  turn.waiting.map(name => name.spelling)
}

// Nobody likes a name here, so every card has to come from the names to suggest.
test "in any two tabs, a hand follows the choice until it's first uncovered, and then stays" {
  set_time_limit(120s)
  tabs = [begin(), open_tab("/")]
  var rng = random.new(each(1, 2)), pool = Pool.everything, turns_done = 0
  var hand = saved_hand(tabs[0]), has_been_seen = false
  for step in 0..100 {
    tab = tabs[rng.below(2)]
    voter = if turns_done % 2 == 0 { "Sam" } else { "Jo" }
    var is_due_a_deal = false
    match rng.below(6) {
      0 => tab.reload()
      1 => set_surname(tab, "Reed {step}")
      2 | 3 => {
        chosen = Pool.all[rng.below(3)]
        suggest(tab, chosen.label)
        is_due_a_deal = chosen != pool and not has_been_seen
        pool = chosen
      }
      _ if tab.texts(css("h1")) == ["Over to {voter}"] => {
        press(tab, "I’m {voter}")
        expect top_card(tab) == hand[0]
        has_been_seen = true
      }
      4 => press(tab, "Hide")
      else => {
        press(tab, "End turn")
        turns_done += 1
        if voter == "Jo" {
          for button in ["We’re both here", "Play round {turns_done / 2 + 1}"] {
            press(tab, button)
          }
        }

        is_due_a_deal = true
        has_been_seen = false
      }
    }

    expect (saved_hand(tab) != hand) == is_due_a_deal
    hand = saved_hand(tab)
    if not has_been_seen and pool != :everything {
      expect are_twelve_for(if pool == :girls { :girl } else { :boy }, hand)
    }
  }

  expect turns_done >= 2
}
