// Lists as people write them in a message or a notes app.
import test_tabs
import ./playing {
  add_names, begin, change_vote, finish_round, judge_all, listed, my_votes, notes, pass_to_jo,
  press, resume, type_names,
}
import ./rules/samples { ballot_of }

with test_tabs

test "a list with “and” or “&” vetoes each of its names" {
  // Jo would be dealt any of these that Sam still loved.
  tab = resume(:first, "Ada", sam: ballot_of(love: "Otto Hugo Wren"))
  typed = each("Otto, Hugo and Wren", "Otto, Hugo, AND Wren.", "Otto & Hugo & Wren")
  add_names(tab, typed, "Add as veto")
  expect tab.is_visible("Saved as “Veto”: Otto, Hugo, Wren")
  pass_to_jo(tab)
  expect judge_all(tab, _ => "No").filter(name => name is "Otto" | "Hugo" | "Wren") == []
}

test "a list's markers and shouted capitals are tidied away, and its names are left whole" {
  (typed, saved) = each(
    ("Andrea, Roland, Mary Jane", "Andrea, Roland, Mary Jane"),
    (
      "1. Otto\n12) Hugo\n• Wren\n* Iris\n- MARIGOLD\n-\n– mary-jane",
      "Otto, Hugo, Wren, Iris, Marigold, Mary-Jane",
    ),
    ("ADA, AJ, T.J., DeShawn", "Ada, AJ, T.J., DeShawn"),
  )

  tab = resume(:first, "Leo")
  type_names(tab, typed)
  expect notes(tab) == if saved.contains("Mary Jane") { [one_name_note("Mary Jane")] } else { [] }
  tab.click("Add as love")
  expect tab.is_visible("Saved as “Love”: {saved}")
}

test "Jo's card doesn't show how Sam typed the name" {
  tab = resume(:first, "Ada")
  add_names(tab, each("- MARIGOLD", "- Marigold", "MARIGOLD"), "Add as love")
  pass_to_jo(tab)
  expect judge_all(tab, _ => "No").has("Marigold")
}

test "a list with other digits is still refused whole" {
  tab = resume(:first, "Ada")
  type_names(tab, each("Otto, R2D2", "1. Otto\n2. R2D2"))
  expect notes(tab) == ["“R2D2” can’t be added. Use up to 24 letters, with no digits or symbols."]
  expect tab.is_disabled("Add as love")
}

test "spellings that are already saved stay as they are" {
  tab = resume(:first, "Ada", sam: ballot_of(love: "MARIGOLD -Tycho."))
  add_names(tab, "Otto", "Add as love")
  change_vote(tab, "MARIGOLD", "Maybe")
  expect my_votes(tab) == ["Otto: love", "-Tycho.: love", "MARIGOLD: maybe"]
}

test "a list that drops a starter's usual spelling gets one note, which says what's kept" {
  tab = resume(:first, "Ada")
  type_names(tab, "Mariah, Maria")
  expect notes(tab)
    == ["Maria counts as a spelling of Mariah. Mariah is kept, since it comes first."]
  type_names(tab, "Mariah")
  expect notes(tab) == ["Mariah counts as a spelling of Maria."]
}

test "a spreadsheet's row, or a list with “or”, vetoes each of its names" {
  five: List<Text> = ["Ada", "Otto", "Hugo", "Iris", "Leo"]
  tab = begin()
  for button in ["I’m Sam", "Add names"] { press(tab, button) }
  tab.paste("Names of your own", "Ada\tOtto\tHugo\nIris or Leo")
  press(tab, "Add as veto")
  expect my_votes(tab).reversed() == five.map(name => "{name}: veto")

  pass_to_jo(tab)
  add_names(tab, "Ada, Leo", "Add as love")
  finish_round(tab)
  expect listed(tab) == ""
  for button in ["Play round 2", "I’m Sam"] { press(tab, button) }
  sams = judge_all(tab, _ => "No")
  pass_to_jo(tab)
  dealt = sams + judge_all(tab, _ => "No")
  expect dealt.size == 24 and not dealt.any(name => five.has(name))
}

test "Or is still a name, and initials keep their capitals" {
  (typed, saved) = each(
    ("Nora, Wren, OR Kai", "Nora, Wren, Kai"),
    ("Or, Orla, Thor", "Or, Orla, Thor"),
    ("1.\tAda", "Ada"),
    ("A.J.R., t.j., McKay", "A.J.R., T.J., McKay"),
  )

  tab = resume(:first, "Leo")
  tab.click("Add names")
  tab.paste("Names of your own", typed)
  expect not tab.screen().contains("counts as one name")
  tab.click("Add as love")
  expect tab.is_visible("Saved as “Love”: {saved}")
}

fn one_name_note(entry: Str) -> Text {
  "“{entry}” counts as one name. Put commas between different names, and leave off the surname."
}

test "an entry with a space gets a note, and is added all the same" {
  tab = resume(:first, "Leo")
  type_names(tab, "Mary Jane, Hugo Okafor, Anne-Marie")
  expect notes(tab) == [one_name_note("Mary Jane"), one_name_note("Hugo Okafor")]
  tab.click("Add as love")
  expect tab.is_visible("Saved as “Love”: Mary Jane, Hugo Okafor, Anne-Marie")
}

test "the note on a space comes besides any other" {
  tab = resume(:first, "Leo", sam: ballot_of(no: "Maryjane"))
  type_names(tab, "mary jane, MARY JANE, Annemarie, Anne Marie, Ada Otto Hugo Iris Leo Wren")
  expect notes(tab) == [
    "“Ada Otto Hugo Iris Leo Wren” can’t be added. Use up to 24 letters, with no digits or symbols.",
    "You said “No” to Maryjane. Adding Mary Jane replaces that.",
    "Anne Marie counts as a spelling of Annemarie. Annemarie is kept, since it comes first.",
    one_name_note("Ada Otto Hugo Iris Leo Wren"),
    one_name_note("Mary Jane"),
    one_name_note("Anne Marie"),
  ]
}
