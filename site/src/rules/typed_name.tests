import ./samples { Word, as_typed }

test "a typed name is tidied, and mixed capitals are kept" {
  expect read_name("  mary-jane ")?.spelling == "Mary-Jane"
  expect read_name("élodie   rose")?.spelling == "Élodie Rose"
  expect read_name("DeShawn")?.spelling == "DeShawn"
  expect read_name("NORA")?.key == "Nora"
  expect read_name("美咲")?.spelling == "美咲"
}

test with_tidy_capitals {
  "ADA"       => "Ada"
  "MARY-JANE" => "Mary-Jane"
  "JO ANN"    => "Jo Ann"
  "KAʻIULANI" => "Kaʻiulani"
  "İDİL"      => "İdil"
  "AJ"        => "AJ"
  "T.J."      => "T.J."
  "st.john"   => "St.John"
  "Mary JANE" => "Mary JANE"
}

test "tidying changes only a name's capitals and spaces" (word: Word) {
  name = read_name(" {as_typed(word)} ") else panic("it's a name")
  expect unicode.nfd(unicode.lower(name.spelling))
    == as_typed(word).lower_ascii().replace("\u{a0}", " ").trim()
}

test "in any alphabet, three capitals are tidied as lower case is, and stay the same name" {
  set_time_limit(120s)
  for code in 0..0x20000 {
    c = Char.of(code) else continue
    if not unicode.is_upper(c) { continue }
    typed = "{c}{c}{c}"
    name = read_name(typed) else continue
    expect name.key == name_of(typed).key
    expect name.spelling == if c == 'İ' { "İii" } else { read_name(unicode.lower(typed))?.spelling }
  }
}

test "what can't be a name is refused" {
  expect read_name(each("", "  ", "--", "R2D2", "<b>", "🙂", "\u{301}")) is none
  expect read_name("a".repeat(24)) is not none
  expect read_name("a".repeat(25)) is none
}

test "no invisible or styled letter makes a name count as another" {
  for code in 0..0xe1000 {
    c = Char.of(code) else continue
    if not is_written(c) { continue }
    seen_as = if unicode.is_default_ignorable(c) { "" } else { unicode.nfkc("{c}") }
    if seen_as.bytes.all(byte => byte < 128) and read_name("Ad{c}a") is some(name) {
      expect name.key == name_of("Ad{seen_as}a").key
    }
  }
}

test "in every script, a styled letter is refused, apart from five that are in everyday use" {
  set_time_limit(120s)
  var accepted = ""
  for code in 0..0x30000 {
    c = Char.of(code) else continue
    if not unicode.is_letter(c) or unicode.nfkd("{c}") == unicode.nfd("{c}") { continue }
    if read_name("{c}") is not none { accepted.push_char(c) }
  }

  expect accepted == "\u{587}\u{e33}\u{eb3}\u{edc}\u{edd}"
}

test "two letters make a name exactly when they're from the same alphabet" {
  set_time_limit(120s)
  alphabets = [
    "abcdefghijklmnopqrstuvwxyzëïABEHKMOPTX", "αβγδεζηθικλμνξοπρστυφχψωόΑΒΕΗΚΜΟΡΤΧ",
    "абвгдеёжзиіїјклмнопрстуфхцчшщыэюяАВЕНКМОРТХ",
  ]

  for one in alphabets {
    for other in alphabets {
      for first in one.chars {
        for second in other.chars {
          expect (read_name("{first}{second}") is not none) == (one == other)
        }
      }
    }
  }
}

test "everyday names are read in any script" {
  for name in [
    "Nguyễn", "Kaʻiulani", "Þóra", "Марʼяна", "Σοφία", "Արևիկ", "น้ำฝน", "ຄຳໃໝ່", "प्रिया", "민준",
    "さくら子", "ユーキ", "\u{639}\u{644}\u{64a}", "\u{5e9}\u{5e8}\u{5d4}", "Misaki 美咲",
  ] {
    expect read_name(name)?.spelling == name
  }
}
