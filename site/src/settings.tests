import test_tabs { BrowserTab, css, open_tab, role }
import ./playing {
  both_love, copy_of, my_votes, open_reveal, pass_to_jo, press, resume, set_surname, start_game,
  start_over,
}
import ./rules/samples { ballot_of }
import ./saves { saved_in }

with test_tabs

fn retype_names(tab: BrowserTab, for_sam: Str, for_jo: Str) {
  tab.click("Settings")
  tab.type("Sam’s name", for_sam)
  tab.type("Jo’s name", for_jo)
}

test "exchanging the two names is refused, and each person keeps their own votes" {
  tab = open_reveal(ballot_of(love: "Otto", veto: "Ada"), ballot_of(love: "Hugo"))
  saved = saved_in(tab)
  retype_names(tab, "Jo", "Sam")
  tab.type("Baby’s surname", "Reed")
  tab.type("Names to suggest", "Boys’ names")
  tab.click("Save")
  expect saved_in(tab) == saved
  expect tab.has_text(role(:alert), "Sam can’t take the name Jo")

  for button in ["Cancel", "Play round 2"] { press(tab, button) }
  expect tab.is_visible("Over to Sam")
  press(tab, "I’m Sam")
  expect tab.texts(css("h2"))[0].ends_with(" Okafor")
  expect my_votes(tab) == ["Ada: veto", "Otto: love"]
  pass_to_jo(tab)
  expect my_votes(tab) == ["Hugo: love"]
}

test "in a turn, neither person can take the other's name, however it's typed" {
  (for_sam, for_jo, reason) = each(
    (" jo ", "Samuel", "Sam can’t take the name Jo, since Sam’s votes would then show as Jo’s."),
    ("Joanna", "SAM", "Jo can’t take the name Sam, since Jo’s votes would then show as Sam’s."),
    ("Alex", "alex", "Use two different names, so that you can tell whose turn it is."),
    (" ", "Jo", "Please give both of your names."),
  )

  tab = resume(:first, "Ada")
  retype_names(tab, for_sam, for_jo)
  tab.click("Save")
  expect tab.is_visible(reason)
  tab.reload()
  expect tab.is_visible("Over to Sam") and tab.is_visible("No peeking, Jo. These votes are secret.")
}

test "a person who corrects their name keeps their votes and their place" {
  name = each("Samantha", "SAM")
  tab = resume(:first, "Ada", sam: ballot_of(love: "Otto"), jo: ballot_of(love: "Hugo"))
  retype_names(tab, name, "Jo")
  tab.type("Baby’s surname", "Reed")
  tab.click("Save")
  expect tab.is_visible("{name}’s turn") and tab.texts(css("h2")) == ["Ada Reed"]
  expect my_votes(tab) == ["Otto: love"]
  tab.click("Settings")
  expect tab.value("{name}’s name") == name and tab.value("Jo’s name") == "Jo"
}

test "Settings says that the order is fixed, and its labels keep to the saved names" {
  tab = resume(:second, "Ada")
  retype_names(tab, "Alex", "Kim")
  expect tab.value("Sam’s name") == "Alex" and tab.value("Jo’s name") == "Kim"
  expect tab.screen().contains("The order of turns is fixed.")
  expect not tab.screen().contains("Who goes")
}

test "long names fit Settings on a small phone" {
  set_time_limit(120s)
  long = "W".repeat(24)
  tab = resume(:first, "Ada")
  tab.resize(340, 640)
  retype_names(tab, long, "Jo")
  for button in ["Save", "Settings"] { press(tab, button) }
  tab.type("{long}’s name", "Sam")
  tab.type("Jo’s name", long)
  tab.click("Save")
  expect tab.has_text(role(:alert), long) and not tab.overflows_horizontally(css("form"))
}

test "a save is checked against a name that another tab has just corrected" {
  tab = resume(:first, "Ada")
  retype_names(tab, "Alex", "Jo")
  other = open_tab("/")
  retype_names(other, "Sam", "Alex")
  other.click("Save")
  tab.click("Save")
  expect tab.has_text(role(:alert), "Sam can’t take the name Alex")
  tab.reload()
  expect tab.is_visible("Over to Sam")
}

test "after starting over, the two can go in the other order" {
  tab = resume(:first, "Ada")
  start_over(tab)
  start_game(tab, "Jo", "Sam")
  expect tab.is_visible("Over to Jo")
}

test "a card's remark follows the surname" {
  tab = resume(:first, "Alice")
  for (surname, shown) in [
    ("Smith", "Alice Smith/Runs into the surname when said quickly"),
    ("Adams", "Alice Adams/Matching initials: A.A."),
    ("", "Alice"),
  ] {
    set_surname(tab, surname)
    expect tab.texts(css(".name-card h2, .remark")).join("/") == shown
  }
}

test "with no surname, the winner's screen and the copy have just the names" {
  tab = both_love("Ada Iris")
  set_surname(tab, "")
  for button in ["Girls’ knockout", "Keep Ada"] { press(tab, button) }
  expect tab.texts(css("h1")) == ["Ada"] and tab.is_visible("“Please welcome Ada.”")
  expect copy_of(tab) == "For a girl: Ada\n\nGirls\nAda\nIris"
}
