test "every listed spelling leads to its own starter name" {
  expect starter_by_key.size == starters.size
  for starter in starters {
    for spelling in starter.spellings {
      expect read_name(spelling) == Name { key: starter.spellings[0], spelling }
    }
  }
}

test "an unlisted spelling joins the starter name that it sounds like" {
  expect name_of("Kathrin").key == "Catherine"
  expect name_of("Jaxson").key == "Jackson"
  expect name_of("Emmaleigh").key == name_of("Emalie").key
  expect name_of("Marigold").key == "~marigold"
  expect name_of("Marygold").key == "~marigold"
}

test "a typed name is tidied, and mixed capitals are kept" {
  expect read_name("  mary-jane ")?.spelling == "Mary-Jane"
  expect read_name("élodie   rose")?.spelling == "Élodie Rose"
  expect read_name("DeShawn")?.spelling == "DeShawn"
  expect read_name("NORA")?.key == "Nora"
  expect read_name("美咲")?.spelling == "美咲"
}

test with_tidy_capitals {
  "ADA"       => "Ada"
  "MARY-JANE" => "Mary-Jane"
  "JO ANN"    => "Jo Ann"
  "KAʻIULANI" => "Kaʻiulani"
  "İDİL"      => "İdil"
  "AJ"        => "AJ"
  "T.J."      => "T.J."
  "st.john"   => "St.John"
  "Mary JANE" => "Mary JANE"
}

test "in any alphabet, three capitals are tidied as lower case is, and stay the same name" {
  set_time_limit(120s)
  for code in 0..0x20000 {
    c = Char.of(code) else continue
    if not unicode.is_upper(c) { continue }
    typed = "{c}{c}{c}"
    name = read_name(typed) else continue
    expect name.key == name_of(typed).key
    expect name.spelling == if c == 'İ' { "İii" } else { read_name(unicode.lower(typed))?.spelling }
  }
}

test "what can't be a name is refused" {
  expect read_name(each("", "  ", "--", "R2D2", "<b>", "🙂", "\u{301}")) is none
  expect read_name("a".repeat(24)) is not none
  expect read_name("a".repeat(25)) is none
}

test "no invisible or styled letter makes a name count as another" {
  for code in 0..0xe1000 {
    c = Char.of(code) else continue
    if not is_written(c) { continue }
    seen_as = if unicode.is_default_ignorable(c) { "" } else { unicode.nfkc("{c}") }
    if seen_as.bytes.all(byte => byte < 128) and read_name("Ad{c}a") is some(name) {
      expect name.key == name_of("Ad{seen_as}a").key
    }
  }
}

test "in every script, a styled letter is refused, apart from five that are in everyday use" {
  set_time_limit(120s)
  var accepted = ""
  for code in 0..0x30000 {
    c = Char.of(code) else continue
    if not unicode.is_letter(c) or unicode.nfkd("{c}") == unicode.nfd("{c}") { continue }
    if read_name("{c}") is not none { accepted.push_char(c) }
  }

  expect accepted == "\u{587}\u{e33}\u{eb3}\u{edc}\u{edd}"
}

test "two letters make a name exactly when they're from the same alphabet" {
  set_time_limit(120s)
  alphabets = [
    "abcdefghijklmnopqrstuvwxyzëïABEHKMOPTX", "αβγδεζηθικλμνξοπρστυφχψωόΑΒΕΗΚΜΟΡΤΧ",
    "абвгдеёжзиіїјклмнопрстуфхцчшщыэюяАВЕНКМОРТХ",
  ]

  for one in alphabets {
    for other in alphabets {
      for first in one.chars {
        for second in other.chars {
          expect (read_name("{first}{second}") is not none) == (one == other)
        }
      }
    }
  }
}

test "everyday names are read in any script" {
  for name in [
    "Nguyễn", "Kaʻiulani", "Þóra", "Марʼяна", "Σοφία", "Արևիկ", "น้ำฝน", "ຄຳໃໝ່", "प्रिया", "민준",
    "さくら子", "ユーキ", "\u{639}\u{644}\u{64a}", "\u{5e9}\u{5e8}\u{5d4}", "Misaki 美咲",
  ] {
    expect read_name(name)?.spelling == name
  }
}

expect find_starter("Iris")?.meaning == "rainbow"
expect find_starter("~marigold") is none

test "a list is split up, and names only once what it spells twice" {
  list = read_names("sara, Mary Jane,,\r\nR2D2; Sarah\n")
  expect list.names.map(name => name.spelling) == ["Sara", "Mary Jane"]
  expect list.folds == [Fold { dropped: name_of("Sarah"), kept: name_of("Sara") }]
  expect list.unreadable == ["R2D2"]
}

test "a tab and every line break part two names, and any other space joins them into one" {
  // These are Unicode's mandatory breaks.
  line_breaks = [0xa, 0xb, 0xc, 0xd, 0x85, 0x2028, 0x2029]
  for code in 0..0x10000 {
    c = Char.of(code) else continue
    if not c.is_space() { continue }
    spellings = read_names("Zoë{c}Hugo").names.map(name => name.spelling).join("|")
    expect spellings == if c == '\t' or line_breaks.has(code) { "Zoë|Hugo" } else { "Zoë Hugo" }
  }
}

expect read_names("Zoë, Zoe").folds == [Fold { dropped: name_of("Zoe"), kept: name_of("Zoë") }]
expect split_list("Zoë;美咲\n,É") == ["Zoë", "美咲", "", "É"]
