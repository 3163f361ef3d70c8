// Which names Add names finds in a list, however it's typed or pasted.
import test_tabs
import ./playing {
  add_names, begin, finish_round, judge_all, listed, my_votes, notes, one_name_note, pass_to_jo,
  press, resume, type_names,
}
import ./rules/samples { ballot_of }

with test_tabs

test "a whole list is saved, whatever is between its names, and outlasts a reload" {
  tab = resume(:second, "Ada", jo: ballot_of(no: "Iris Hugo"))
  add_names(tab, "tycho;Zoë\nmary  jane,, Hugo", "Add as maybe")
  expect tab.is_visible("Saved as “Maybe”: Tycho, Zoë, Mary Jane, Hugo")
  tab.reload()
  press(tab, "I’m Jo")
  expect my_votes(tab)
    == ["Mary Jane: maybe", "Zoë: maybe", "Tycho: maybe", "Hugo: maybe", "Iris: no"]
}

// Notes apps and word processors put these between lines that aren't separate paragraphs.
test "a pasted list with soft line breaks vetoes each of its names" {
  tab = resume(:first, "Ada Hugo Iris")
  add_names(tab, "Ada{each("\u{2028}", "\u{b}")}Hugo", "Add as veto")
  expect tab.is_visible("Saved as “Veto”: Ada, Hugo")
  tab.click("Cards")
  expect judge_all(tab, _ => "Love") == ["Iris"]
}

test "a list with “and” or “&” vetoes each of its names" {
  // Jo would be dealt any of these that Sam still loved.
  tab = resume(:first, "Ada", sam: ballot_of(love: "Otto Hugo Wren"))
  typed = each("Otto, Hugo and Wren", "Otto, Hugo, AND Wren.", "Otto & Hugo & Wren")
  add_names(tab, typed, "Add as veto")
  expect tab.is_visible("Saved as “Veto”: Otto, Hugo, Wren")
  pass_to_jo(tab)
  expect judge_all(tab, _ => "No").filter(name => name is "Otto" | "Hugo" | "Wren") == []
}

test "a list's markers and shouted capitals are tidied away, and its names are left whole" {
  (typed, saved) = each(
    ("Andrea, Roland, Mary Jane", "Andrea, Roland, Mary Jane"),
    (
      "1. Otto\n12) Hugo\n• Wren\n* Iris\n- MARIGOLD\n-\n– mary-jane",
      "Otto, Hugo, Wren, Iris, Marigold, Mary-Jane",
    ),
    ("ADA, AJ, T.J., DeShawn", "Ada, AJ, T.J., DeShawn"),
  )

  tab = resume(:first, "Leo")
  type_names(tab, typed)
  expect notes(tab) == if saved.contains("Mary Jane") { [one_name_note("Mary Jane")] } else { [] }
  tab.click("Add as love")
  expect tab.is_visible("Saved as “Love”: {saved}")
}

test "Jo's card doesn't show how Sam typed the name" {
  tab = resume(:first, "Ada")
  add_names(tab, each("- MARIGOLD", "- Marigold", "MARIGOLD"), "Add as love")
  pass_to_jo(tab)
  expect judge_all(tab, _ => "No").has("Marigold")
}

test "a spreadsheet's row, or a list with “or”, vetoes each of its names" {
  five: List<Text> = ["Ada", "Otto", "Hugo", "Iris", "Leo"]
  tab = begin()
  for button in ["I’m Sam", "Add names"] { press(tab, button) }
  tab.paste("Names of your own", "Ada\tOtto\tHugo\nIris or Leo")
  press(tab, "Add as veto")
  expect my_votes(tab).reversed() == five.map(name => "{name}: veto")

  pass_to_jo(tab)
  add_names(tab, "Ada, Leo", "Add as love")
  finish_round(tab)
  expect listed(tab) == ""
  for button in ["Play round 2", "I’m Sam"] { press(tab, button) }
  sams = judge_all(tab, _ => "No")
  pass_to_jo(tab)
  dealt = sams + judge_all(tab, _ => "No")
  expect dealt.size == 24 and not dealt.any(name => five.has(name))
}

test "Or is still a name, and initials keep their capitals" {
  (typed, saved) = each(
    ("Nora, Wren, OR Kai", "Nora, Wren, Kai"),
    ("Or, Orla, Thor", "Or, Orla, Thor"),
    ("1.\tAda", "Ada"),
    ("A.J.R., t.j., McKay", "A.J.R., T.J., McKay"),
  )

  tab = resume(:first, "Leo")
  tab.click("Add names")
  tab.paste("Names of your own", typed)
  expect not tab.screen().contains("counts as one name")
  tab.click("Add as love")
  expect tab.is_visible("Saved as “Love”: {saved}")
}
