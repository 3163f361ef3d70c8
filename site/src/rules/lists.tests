// These tests write known names out as a list, in every everyday style, and read them back.
import unicode
import ./names { NameList, name_of, read_names }

// Several of these have "and", "or", a hyphen or full stops of their own.
const known = [
  "Otto", "Andrea", "Roland", "Sandy", "Mary Jane", "Roland Andre", "Anna-Lena", "Rock-And-Roll",
  "Zoë", "Νίκος", "Марія", "美咲", "AJ", "T.J.", "DeShawn", "Maximiliana Wilhelminahs",
  "Or", "Orla", "Thor", "Ben-Or", "A.J.R.", "É.L.-M.",
]

// These three would be tidied into another spelling, if they were typed in other capitals.
const have_own_capitals = ["AJ", "Or", "DeShawn"]

const markers = ["", "-", "- ", "– ", "* ", "•\t", "•\u{a0} ", "1.", "1. ", "12) ", "  300.  "]

const separators = [
  ",", "; ", "\n", "\r\n", "&", " & ", " and ", " AND ", ", and ", ",aNd,", "\nAnd\n",
  "\u{a0}and\t", " and and ", "\n- and ", "\n•and ", " and.\n", "\n-\n", "\n7.\n",
  "\t", "\t\t", " or ", " OR ", ", or ", " or\n", "\n- or ", " and or ",
]

type Known = Int where 0 <= it < known.size
type Marker = Int where 0 <= it < markers.size
type Separator = Int where 0 <= it < separators.size
type Capitals = usual | lower | upper
data Item { name: Known, marker: Marker, capitals: Capitals, has_stop: Bool, after: Separator }

fn Item.typed(self) -> Text {
  name = known[@name]
  written = match if have_own_capitals.has(name) { Capitals.usual } else { @capitals } {
    :usual => "{name}"
    :lower => unicode.lower(name)
    :upper => unicode.upper(name)
  }

  "{markers[@marker]}{written}{if @has_stop and not name.has('.') { "." } else { "" }}"
}

test "a list reads back as exactly its names, however it's written" (items: List<Item>) {
  var typed = "", expected = NameList {}
  for at, item in items {
    typed.add(item.typed())
    if at + 1 < items.size { typed.add(separators[item.after]) }
    name = name_of(known[item.name])
    if not expected.names.has(name) { expected.names.push(name) }
  }

  expect read_names(typed) == expected
}

// The names, and then each entry that's refused.
fn outcome(typed: Str) -> Text {
  list = read_names(typed)
  (list.names.map(name => name.spelling) + list.unreadable.map(text => "not {text}")).join("|")
}

test outcome {
  "and & AND"                       => ""
  "-, –, *, •, 3., 4), ."           => ""
  "Otto and"                        => "Otto"
  "And-Marie, D'and, Andé"          => "And-Marie|D'and|Andé"
  "1. Otto., Hugo ."                => "Otto|Hugo"
  "St. John, 2. St. Ives., Wren.."  => "St. John|St. Ives.|Wren.."
  "1. 2. Otto, - * Hugo, --"        => "not 2. Otto|not * Hugo|not -"
  "1 Otto, Hugo 2., 12, (1) Wren"   => "not 1 Otto|not Hugo 2|not 12|not (1) Wren"
  "+ Otto, — Hugo, ) Iris, 1- Wren" => "not + Otto|not — Hugo|not ) Iris|not 1- Wren"
  "Otto and/or Hugo"                => "not Otto and/or Hugo"
  "Otto or, or Hugo"                => "Otto|Hugo"
  "Otto and Or"                     => "Otto|Or"
  "Or or Otto"                      => "Or|Otto"
  "Otto or Or or Hugo"              => "Otto|Or|Hugo"
  "1.\tOtto, or 2.\tHugo"           => "Otto|Hugo"
  "Ada or"                          => "Ada"
  "Ada, or"                         => "Ada|Or"
  "a or b"                          => "A|B"
  "2. or ."                         => "Or"
}

test "the length limit is on what remains of an entry" {
  longest = "A{"b".repeat(23)}"
  expect outcome("100.   {longest}. and Otto") == "{longest}|Otto"
  expect outcome("1. {longest}b.") == "not {longest}b"
}
