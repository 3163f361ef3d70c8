import random
import test_tabs { css }
import ./playing {
  add_names, finish_round, judge_all, my_votes, notes, pass_to_jo, press, resume, type_names,
}
import ./rules/samples { ballot_of }
import ./saves { saved_in }

with test_tabs

test "added names turn up among the partner's cards, and can be shared" {
  tab = resume(:first, "Ada")
  add_names(tab, "marigold, Tycho", "Add as love")
  expect tab.is_visible("Saved as “Love”: Marigold, Tycho")
  expect tab.value("Names of your own") == "" and tab.is_disabled("Add as love")
  pass_to_jo(tab)
  seen = judge_all(tab, name => if name == "Marigold" { "Maybe" } else { "No" })
  expect seen.size == 12 and seen.has("Tycho")
  finish_round(tab)
  expect tab.texts(css(".fresh .front > *")) == ["Marigold Okafor", "For either"]
}

test "a veto covers every spelling, and isn't replaced without a warning" {
  tab = resume(:first, "Ada Catherine")
  type_names(tab, "Kathrin")
  expect tab.is_visible("Kathrin counts as a spelling of Catherine.")
  tab.click("Add as veto")
  tab.type("Names of your own", "Katherine")
  expect tab.is_visible("You said “Veto” to Kathrin. Adding Katherine replaces that.")
  tab.click("Cards")
  expect judge_all(tab, _ => "Love") == ["Ada"]
}

test "a whole list is saved, whatever is between its names, and outlasts a reload" {
  tab = resume(:second, "Ada", jo: ballot_of(no: "Iris Hugo"))
  add_names(tab, "tycho;Zoë\nmary  jane,, Hugo", "Add as maybe")
  expect tab.is_visible("Saved as “Maybe”: Tycho, Zoë, Mary Jane, Hugo")
  tab.reload()
  press(tab, "I’m Jo")
  expect my_votes(tab)
    == ["Mary Jane: maybe", "Zoë: maybe", "Tycho: maybe", "Hugo: maybe", "Iris: no"]
}

// Notes apps and word processors put these between lines that aren't separate paragraphs.
test "a pasted list with soft line breaks vetoes each of its names" {
  tab = resume(:first, "Ada Hugo Iris")
  add_names(tab, "Ada{each("\u{2028}", "\u{b}")}Hugo", "Add as veto")
  expect tab.is_visible("Saved as “Veto”: Ada, Hugo")
  tab.click("Cards")
  expect judge_all(tab, _ => "Love") == ["Iris"]
}

test "a list with a slip in it waits to be corrected" {
  tab = resume(:first, "Ada")
  type_names(tab, "Hugo, R2D2")
  expect tab.is_visible("“R2D2” can’t be added. Use up to 24 letters, with no digits or symbols.")
  expect tab.is_disabled("Add as love")
}

// These come from a half-deleted emoji, a PDF's ligature and a Japanese keyboard.
test "a vetoed name can't be added back in letters that only look the same" {
  typed = each("Sofia\u{fe0f}", "So\u{fb01}a", "Ｓｏｆｉａ")
  tab = resume(:first, "Iris", jo: ballot_of(veto: each("Sofia", "")))
  type_names(tab, typed)
  expect tab.is_disabled("Add as love")
  expect notes(tab)
    == ["“{typed}” has a hidden or styled character. Please retype it in plain letters."]
}

// A Cyrillic A, a Greek O, a Latin i, half-width kana, and Arabic as it's copied from a PDF.
test "a vetoed name can't be added back with a look-alike from another alphabet, or in its styled letters" {
  (vetoed, typed, problem) = each(
    ("Ada", "\u{410}da", "mixes two alphabets. Please retype it in one."),
    ("Otto", "\u{39f}tto", "mixes two alphabets. Please retype it in one."),
    ("Марія", "Мар\u{69}я", "mixes two alphabets. Please retype it in one."),
    (
      "ユキ",
      "\u{ff95}\u{ff77}",
      "has a hidden or styled character. Please retype it in plain letters.",
    ),
    (
      "\u{639}\u{644}\u{64a}",
      "\u{fecb}\u{fee0}\u{fef2}",
      "has a hidden or styled character. Please retype it in plain letters.",
    ),
  )

  tab = resume(:first, "Iris", jo: ballot_of(veto: vetoed))
  type_names(tab, typed)
  expect tab.is_disabled("Add as love")
  expect notes(tab) == ["“{typed}” {problem}"]
}

test "nothing typed or saved is left behind for the partner" {
  tab = resume(:first, "Ada")
  add_names(tab, "Tycho", "Add as veto")
  tab.type("Names of your own", "Marig")
  pass_to_jo(tab)
  tab.click("Add names")
  expect tab.value("Names of your own") == "" and not tab.screen().contains("Tycho")
}

test "a half-typed list waits behind the curtain" {
  tab = resume(:first, "Ada")
  type_names(tab, "Tycho, Marig")
  tab.hide()
  tab.show()
  press(tab, "I’m Sam")
  expect tab.value("Names of your own") == "Tycho, Marig"
}

test "a name can be added as only a maybe" {
  tab = resume(:first, "Ada")
  add_names(tab, "Tycho", "Add as maybe")
  expect tab.is_visible("Saved as “Maybe”: Tycho")
}

test "a name that will be folded into an earlier one gets a note, and the first is kept" {
  (typed, note, vote, kept) = each(
    (
      "Mary, Marie",
      "Marie counts as a spelling of Mary. Mary is kept, since it comes first.",
      "love",
      "Mary",
    ),
    (
      "Maria, Hugo, Mariah",
      "Mariah counts as a spelling of Maria. Maria is kept, since it comes first.",
      "maybe",
      "Maria Hugo",
    ),
    (
      "Zoe, Zoë",
      "Zoë counts as a spelling of Zoe. Zoe is kept, since it comes first.",
      "veto",
      "Zoe",
    ),
    ("Ada, ada", "", "love", "Ada"),
  )

  tab = resume(:first, "Iris")
  type_names(tab, typed)
  expect notes(tab).join("\n") == note
  tab.click("Add as {vote}")
  expect my_votes(tab).reversed() == kept.words().list().map(name => "{name}: {vote}")
}

// What someone might type, and how the page writes it. Most are spellings of the same few names.
table Entry    | typed: Str | shown: Str {
  mary         | "Mary"     | "Mary"
  marie        | "Marie"    | "Marie"
  small_marie  | " marie "  | "Marie"
  mari         | "Mari"     | "Mari"
  zoe          | "Zoe"      | "Zoe"
  accented_zoe | "Zoë"      | "Zoë"
  thiess       | "Thiess"   | "Thiess"
  sharp_thiess | "Thieß"    | "Thieß"
  hugo         | "hugo"     | "Hugo"
}

// The lists are drawn in one tab, since opening a tab for each would take minutes.
test "every name that's typed is saved, or has a note that says why not" {
  set_time_limit(120s)
  tab = resume(:first, "Iris")
  tab.click("Add names")
  var rng = random.new(1)
  for _ in 0..60 {
    entries = List.filled_by(1 + rng.below(8), _ => Entry.all[rng.below(Entry.all.size)])
    tab.type("Names of your own", entries.map(it => it.typed).join(","))
    folds = notes(tab).filter(note => note.contains(" is kept"))
    tab.click("Add as love")
    saved = saved_in(tab)
    for entry in entries {
      is_saved = saved.contains(`"spelling":"` + entry.shown + `"`)
      expect folds.count(note => note.starts_with("{entry.shown} ")) == if is_saved { 0 } else { 1 }
    }
  }
}

test "a fold in a list is noted beside the warning that a vote will be replaced" {
  tab = resume(:first, "Iris", sam: ballot_of(veto: "Marie"))
  type_names(tab, "Mary, MARY, Marie, MARIE")
  expect notes(tab) == [
    "You said “Veto” to Marie. Adding Mary replaces that.",
    "Marie counts as a spelling of Mary. Mary is kept, since it comes first.",
  ]
}

test "every kind of note is drawn, and each goes when its cause does" {
  tab = resume(:first, "Iris", sam: ballot_of(no: "Hugo"))
  type_names(tab, "Sara, Sarra, Ada, hugo, R2D2")
  expect notes(tab) == [
    "“R2D2” can’t be added. Use up to 24 letters, with no digits or symbols.",
    "Sara counts as a spelling of Sarah.",
    "You said “No” to Hugo. Adding Hugo replaces that.",
    "Sarra counts as a spelling of Sara. Sara is kept, since it comes first.",
  ]

  expect tab.count(css(".alert.danger")) == 1
  tab.type("Names of your own", "Sara, Ada")
  expect notes(tab) == ["Sara counts as a spelling of Sarah."]
  expect tab.count(css(".alert.danger")) == 0
}

test "adding names looks the same however the partner has voted" {
  var screens = Set<(Text, Text)>()
  for jo in [ballot_of(), ballot_of(veto: "Mary Maria"), ballot_of(love: "Marie Mariah")] {
    tab = resume(:first, "Iris", jo: jo)
    type_names(tab, "Mary, Marie, Mariah")
    before = tab.screen()
    tab.click("Add as love")
    _ = screens.add((before, tab.screen()))
    tab.close()
  }

  expect screens.size == 1
}

test "the three buttons share one row evenly" {
  set_time_limit(120s)
  tab = resume(:first, "Iris")
  tab.click("Add names")
  for width in [340, 390, 1000] {
    tab.resize(width, 800)
    love = tab.bounding_box("Add as love")
    for label in ["Add as maybe", "Add as veto"] {
      box = tab.bounding_box(label)
      expect box.y == love.y and box.height == love.height and (box.width - love.width).abs() < 1.0
      expect not tab.overflows_horizontally(label)
    }
  }
}

test "a list that isn't added is gone by the next turn" {
  tab = resume(:first, "Ada")
  type_names(tab, "Otto, Hugo")
  pass_to_jo(tab)
  finish_round(tab)
  for button in ["Play round 2", "I’m Sam", "Add names"] { press(tab, button) }
  expect tab.value("Names of your own") == ""
  tab.click("My votes")
  expect tab.is_visible("0 votes so far")
}
