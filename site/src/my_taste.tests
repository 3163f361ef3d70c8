// What My taste says about the voter's own votes.
import test_tabs { css }
import ./playing { resume }
import ./rules/samples { ballot_of }

with test_tabs

test "a taste is drawn from the voter's own loves, maybes and noes" {
  jo = ballot_of(love: "Nora Ada", maybe: "Nina", no: "Owen Nathan", veto: "Nadia")
  tab = resume(:second, "", sam: ballot_of(love: "Hugo Milo"), jo: jo)
  tab.click("My taste")
  expect tab.texts(css("h2")) == ["You lean toward names ending in -a, and short names"]
  expect tab.texts(css("li b")) == ["Short", "Mid-length", "-a", "-n", "A", "N", "O"]
  expect tab.texts(css("li small")).map(text => text.replace("liked ", ""))
    == ["3 of 4", "0 of 1", "3 of 3", "0 of 2", "1 of 1", "2 of 3", "0 of 1"]

  short = "section > div:first-of-type li:first-child"
  expect tab.attribute(css("{short} .vote-love"), "style") == "width: 50%;"
  expect tab.attribute(css("{short} .vote-maybe"), "style") == "width: 25%;"
}

test "there's no taste before the first vote" {
  tab = resume(:second, "Ada", sam: ballot_of(love: "Hugo Milo"))
  tab.click("My taste")
  expect tab.is_visible("No clear pattern yet") and tab.count(css(".bar")) == 0
}

test "an ending that isn't in the spelling is explained" {
  tab = resume(:first, "Ada", sam: ballot_of(love: "Isaac"))
  tab.click("My taste")
  expect tab.texts(css("li b")) == ["Mid-length", "-k", "I"]
  expect tab.is_visible("Endings go by sound, not spelling, so a final c counts as -k.")
}
