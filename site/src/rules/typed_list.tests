import ./names { name_of }
import ./samples { Word, as_typed }

// The first test writes known names out as a list, in every everyday style, and reads them back.
// Several of these have "and", "or", a hyphen or full stops of their own.
const known = [
  "Otto", "Andrea", "Roland", "Sandy", "Mary Jane", "Roland Andre", "Anna-Lena", "Rock-And-Roll",
  "Zoë", "Νίκος", "Марія", "美咲", "AJ", "T.J.", "DeShawn", "Maximiliana Wilhelminahs",
  "Or", "Orla", "Thor", "Ben-Or", "A.J.R.", "É.L.-M.",
]

// These three would be tidied into another spelling, if they were typed in other capitals.
const have_own_capitals = ["AJ", "Or", "DeShawn"]

const markers = ["", "-", "- ", "– ", "* ", "•\t", "•\u{a0} ", "1.", "1. ", "12) ", "  300.  "]

const separators = [
  ",", "; ", "\n", "\r\n", "&", " & ", " and ", " AND ", ", and ", ",aNd,", "\nAnd\n",
  "\u{a0}and\t", " and and ", "\n- and ", "\n•and ", " and.\n", "\n-\n", "\n7.\n",
  "\t", "\t\t", " or ", " OR ", ", or ", " or\n", "\n- or ", " and or ",
]

type Known = Int where 0 <= it < known.size
type Marker = Int where 0 <= it < markers.size
type Separator = Int where 0 <= it < separators.size
type Capitals = usual | lower | upper
data Item { name: Known, marker: Marker, capitals: Capitals, has_stop: Bool, after: Separator }

fn Item.typed(self) -> Text {
  name = known[@name]
  written = match if have_own_capitals.has(name) { Capitals.usual } else { @capitals } {
    :usual => "{name}"
    :lower => unicode.lower(name)
    :upper => unicode.upper(name)
  }

  "{markers[@marker]}{written}{if @has_stop and not name.has('.') { "." } else { "" }}"
}

test "a list reads back as exactly its names, however it's written" (items: List<Item>) {
  var typed = "", expected = NameList {}
  for at, item in items {
    typed.add(item.typed())
    if at + 1 < items.size { typed.add(separators[item.after]) }
    name = name_of(known[item.name])
    if not expected.names.has(name) { expected.names.push(name) }
  }

  expect read_names(typed) == expected
}

// The names, and then each entry that's refused.
fn outcome(typed: Str) -> Text {
  list = read_names(typed)
  (list.names.map(name => name.spelling) + list.unreadable.map(text => "not {text}")).join("|")
}

test outcome {
  "and & AND"                       => ""
  "-, –, *, •, 3., 4), ."           => ""
  "Otto and"                        => "Otto"
  "And-Marie, D'and, Andé"          => "And-Marie|D'and|Andé"
  "1. Otto., Hugo ."                => "Otto|Hugo"
  "St. John, 2. St. Ives., Wren.."  => "St. John|St. Ives.|Wren.."
  "1. 2. Otto, - * Hugo, --"        => "not 2. Otto|not * Hugo|not -"
  "1 Otto, Hugo 2., 12, (1) Wren"   => "not 1 Otto|not Hugo 2|not 12|not (1) Wren"
  "+ Otto, — Hugo, ) Iris, 1- Wren" => "not + Otto|not — Hugo|not ) Iris|not 1- Wren"
  "Otto and/or Hugo"                => "not Otto and/or Hugo"
  "Otto or, or Hugo"                => "Otto|Hugo"
  "Otto and Or"                     => "Otto|Or"
  "Or or Otto"                      => "Or|Otto"
  "Otto or Or or Hugo"              => "Otto|Or|Hugo"
  "1.\tOtto, or 2.\tHugo"           => "Otto|Hugo"
  "Ada or"                          => "Ada"
  "Ada, or"                         => "Ada|Or"
  "a or b"                          => "A|B"
  "2. or ."                         => "Or"
}

test "the length limit is on what remains of an entry" {
  longest = "A{"b".repeat(23)}"
  expect outcome("100.   {longest}. and Otto") == "{longest}|Otto"
  expect outcome("1. {longest}b.") == "not {longest}b"
}

test "a list takes nothing more from a name than a lone final full stop" (word: Word) {
  typed = as_typed(word)

  // An "and" is never part of a name, and an "or" is one only by itself. `outcome` tests those.
  words = unicode.words(typed.lower_ascii())
  if words.any(it => it is "and" | "and.") { return }
  if words.size > 1 and words.any(it => it is "or" | "or.") { return }
  has_lone_stop = word.find_where(it => it.gap == :period) == word.size - 1
  [name] = read_names(" {typed} ").names else panic("it's one name")
  expect name == read_name(if has_lone_stop { typed.replace(".", "") } else { typed })
}

test "a list is split up, and names only once what it spells twice" {
  list = read_names("sara, Mary Jane,,\r\nR2D2; Sarah\n")
  expect list.names.map(name => name.spelling) == ["Sara", "Mary Jane"]
  expect list.folds == [Fold { dropped: name_of("Sarah"), kept: name_of("Sara") }]
  expect list.unreadable == ["R2D2"]
}

test "a tab and every line break part two names, and any other space joins them into one" {
  // These are Unicode's mandatory breaks.
  line_breaks = [0xa, 0xb, 0xc, 0xd, 0x85, 0x2028, 0x2029]
  for code in 0..0x10000 {
    c = Char.of(code) else continue
    if not c.is_space() { continue }
    spellings = read_names("Zoë{c}Hugo").names.map(name => name.spelling).join("|")
    expect spellings == if c == '\t' or line_breaks.has(code) { "Zoë|Hugo" } else { "Zoë Hugo" }
  }
}

expect read_names("Zoë, Zoe").folds == [Fold { dropped: name_of("Zoe"), kept: name_of("Zoë") }]
expect split_list("Zoë;美咲\n,É") == ["Zoë", "美咲", "", "É"]
