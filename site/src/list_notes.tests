// The notes that Add names shows about a list before it's added.
import random
import test_tabs { css }
import ./playing { judge_all, my_votes, notes, one_name_note, resume, type_names }
import ./rules/samples { ballot_of }
import ./saves { saved_in }

with test_tabs

// Entries that are refused

test "a list with a slip in it waits to be corrected" {
  tab = resume(:first, "Ada")
  type_names(tab, "Hugo, R2D2")
  expect tab.is_visible("“R2D2” can’t be added. Use up to 24 letters, with no digits or symbols.")
  expect tab.is_disabled("Add as love")
}

test "a list with other digits is still refused whole" {
  tab = resume(:first, "Ada")
  type_names(tab, each("Otto, R2D2", "1. Otto\n2. R2D2"))
  expect notes(tab) == ["“R2D2” can’t be added. Use up to 24 letters, with no digits or symbols."]
  expect tab.is_disabled("Add as love")
}

// These come from a half-deleted emoji, a PDF's ligature and a Japanese keyboard.
test "a vetoed name can't be added back in letters that only look the same" {
  typed = each("Sofia\u{fe0f}", "So\u{fb01}a", "Ｓｏｆｉａ")
  tab = resume(:first, "Iris", jo: ballot_of(veto: each("Sofia", "")))
  type_names(tab, typed)
  expect tab.is_disabled("Add as love")
  expect notes(tab)
    == ["“{typed}” has a hidden or styled character. Please retype it in plain letters."]
}

// A Cyrillic A, a Greek O, a Latin i, half-width kana, and Arabic as it's copied from a PDF.
test "a vetoed name can't be added back with a look-alike from another alphabet, or in its styled letters" {
  (vetoed, typed, problem) = each(
    ("Ada", "\u{410}da", "mixes two alphabets. Please retype it in one."),
    ("Otto", "\u{39f}tto", "mixes two alphabets. Please retype it in one."),
    ("Марія", "Мар\u{69}я", "mixes two alphabets. Please retype it in one."),
    (
      "ユキ",
      "\u{ff95}\u{ff77}",
      "has a hidden or styled character. Please retype it in plain letters.",
    ),
    (
      "\u{639}\u{644}\u{64a}",
      "\u{fecb}\u{fee0}\u{fef2}",
      "has a hidden or styled character. Please retype it in plain letters.",
    ),
  )

  tab = resume(:first, "Iris", jo: ballot_of(veto: vetoed))
  type_names(tab, typed)
  expect tab.is_disabled("Add as love")
  expect notes(tab) == ["“{typed}” {problem}"]
}

// Spellings that count as one name

test "a veto covers every spelling, and isn't replaced without a warning" {
  tab = resume(:first, "Ada Catherine")
  type_names(tab, "Kathrin")
  expect tab.is_visible("Kathrin counts as a spelling of Catherine.")
  tab.click("Add as veto")
  tab.type("Names of your own", "Katherine")
  expect tab.is_visible("You said “Veto” to Kathrin. Adding Katherine replaces that.")
  tab.click("Cards")
  expect judge_all(tab, _ => "Love") == ["Ada"]
}

test "a name that will be folded into an earlier one gets a note, and the first is kept" {
  (typed, note, vote, kept) = each(
    (
      "Mary, Marie",
      "Marie counts as a spelling of Mary. Mary is kept, since it comes first.",
      "love",
      "Mary",
    ),
    (
      "Maria, Hugo, Mariah",
      "Mariah counts as a spelling of Maria. Maria is kept, since it comes first.",
      "maybe",
      "Maria Hugo",
    ),
    (
      "Zoe, Zoë",
      "Zoë counts as a spelling of Zoe. Zoe is kept, since it comes first.",
      "veto",
      "Zoe",
    ),
    ("Ada, ada", "", "love", "Ada"),
  )

  tab = resume(:first, "Iris")
  type_names(tab, typed)
  expect notes(tab).join("\n") == note
  tab.click("Add as {vote}")
  expect my_votes(tab).reversed() == kept.words().list().map(name => "{name}: {vote}")
}

test "a list that drops a starter's usual spelling gets one note, which says what's kept" {
  tab = resume(:first, "Ada")
  type_names(tab, "Mariah, Maria")
  expect notes(tab)
    == ["Maria counts as a spelling of Mariah. Mariah is kept, since it comes first."]
  type_names(tab, "Mariah")
  expect notes(tab) == ["Mariah counts as a spelling of Maria."]
}

// What someone might type, and how the page writes it. Most are spellings of the same few names.
table Entry    | typed: Str | shown: Str {
  mary         | "Mary"     | "Mary"
  marie        | "Marie"    | "Marie"
  small_marie  | " marie "  | "Marie"
  mari         | "Mari"     | "Mari"
  zoe          | "Zoe"      | "Zoe"
  accented_zoe | "Zoë"      | "Zoë"
  thiess       | "Thiess"   | "Thiess"
  sharp_thiess | "Thieß"    | "Thieß"
  hugo         | "hugo"     | "Hugo"
}

// The lists are drawn in one tab, since opening a tab for each would take minutes.
test "every name that's typed is saved, or has a note that says why not" {
  set_time_limit(120s)
  tab = resume(:first, "Iris")
  tab.click("Add names")
  var rng = random.new(1)
  for _ in 0..60 {
    entries = List.filled_by(1 + rng.below(8), _ => Entry.all[rng.below(Entry.all.size)])
    tab.type("Names of your own", entries.map(it => it.typed).join(","))
    folds = notes(tab).filter(note => note.contains(" is kept"))
    tab.click("Add as love")
    saved = saved_in(tab)
    for entry in entries {
      is_saved = saved.contains(`"spelling":"` + entry.shown + `"`)
      expect folds.count(note => note.starts_with("{entry.shown} ")) == if is_saved { 0 } else { 1 }
    }
  }
}

// Entries with a space

test "an entry with a space gets a note, and is added all the same" {
  tab = resume(:first, "Leo")
  type_names(tab, "Mary Jane, Hugo Okafor, Anne-Marie")
  expect notes(tab) == [one_name_note("Mary Jane"), one_name_note("Hugo Okafor")]
  tab.click("Add as love")
  expect tab.is_visible("Saved as “Love”: Mary Jane, Hugo Okafor, Anne-Marie")
}

// Several notes at once

test "a fold in a list is noted beside the warning that a vote will be replaced" {
  tab = resume(:first, "Iris", sam: ballot_of(veto: "Marie"))
  type_names(tab, "Mary, MARY, Marie, MARIE")
  expect notes(tab) == [
    "You said “Veto” to Marie. Adding Mary replaces that.",
    "Marie counts as a spelling of Mary. Mary is kept, since it comes first.",
  ]
}

test "every kind of note is drawn, and each goes when its cause does" {
  tab = resume(:first, "Iris", sam: ballot_of(no: "Hugo"))
  type_names(tab, "Sara, Sarra, Ada, hugo, R2D2")
  expect notes(tab) == [
    "“R2D2” can’t be added. Use up to 24 letters, with no digits or symbols.",
    "Sara counts as a spelling of Sarah.",
    "You said “No” to Hugo. Adding Hugo replaces that.",
    "Sarra counts as a spelling of Sara. Sara is kept, since it comes first.",
  ]

  expect tab.count(css(".alert.danger")) == 1
  tab.type("Names of your own", "Sara, Ada")
  expect notes(tab) == ["Sara counts as a spelling of Sarah."]
  expect tab.count(css(".alert.danger")) == 0
}

test "the note on a space comes besides any other" {
  tab = resume(:first, "Leo", sam: ballot_of(no: "Maryjane"))
  type_names(tab, "mary jane, MARY JANE, Annemarie, Anne Marie, Ada Otto Hugo Iris Leo Wren")
  expect notes(tab) == [
    "“Ada Otto Hugo Iris Leo Wren” can’t be added. Use up to 24 letters, with no digits or symbols.",
    "You said “No” to Maryjane. Adding Mary Jane replaces that.",
    "Anne Marie counts as a spelling of Annemarie. Annemarie is kept, since it comes first.",
    one_name_note("Ada Otto Hugo Iris Leo Wren"),
    one_name_note("Mary Jane"),
    one_name_note("Anne Marie"),
  ]
}
