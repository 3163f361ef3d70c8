import test_tabs { css, role }
import ./app
import ./playing { open_reveal, pass_to_jo, press }
import ./rules/samples { ballot_of }

with test_tabs

test "exchanging the two names is refused, and each person keeps their own votes" {
  tab = open_reveal(ballot_of(love: "Otto", veto: "Ada"), ballot_of(love: "Hugo"))
  saved = tab.stored(:local, "names-we-both-like")
  tab.click("Settings")
  tab.type("Who goes first", "Jo")
  tab.type("Who goes second", "Sam")
  tab.type("Baby’s surname", "Reed")
  tab.type("Names to suggest", "Boys’ names")
  tab.click("Save")
  expect tab.stored(:local, "names-we-both-like") == saved
  expect tab.has_text(role(:alert), "Sam can’t take the name Jo")

  for button in ["Cancel", "Play round 2"] { press(tab, button) }
  expect tab.is_visible("Over to Sam")
  press(tab, "I’m Sam")
  expect tab.texts(css("h2"))[0].ends_with(" Okafor")
  tab.click("My votes")
  expect tab.texts(css(".voted-name")) == ["Ada", "Otto"]
  tab.click("Cards")
  pass_to_jo(tab)
  tab.click("My votes")
  expect tab.texts(css(".voted-name")) == ["Hugo"]
}
