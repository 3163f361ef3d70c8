// The things about a name that a taste is learned in: its length, its ending and its initial.
import unicode
import ./sound { letters, sound_of }

pub table Length | label: Str {
  short          | "Short"
  medium         | "Mid-length"
  long           | "Long"
}

pub type Trait = length(Length) | ending(Text) | initial(Text)

// How a name's sound may end, and how that ending is shown. Rarer endings aren't learned.
const endings = [
  ("a", "-a"), ("i", "-y/-ie/-i"), ("o", "-o"), ("ow", "-o"), ("n", "-n"), ("l", "-l"), ("r", "-r"),
  ("s", "-s"), ("m", "-m"), ("t", "-t"), ("d", "-d"), ("k", "-k"), ("th", "-th"),
]

table length_of(letter_count: Size) -> Length {
  0..=4 => :short
  5..=6 => :medium
  else  => :long
}

// This goes by sound, so Norah ends in -a, Alice in -s and Juliette in -t.
fn ending_of(spelling: Str) -> Text? {
  sound = sound_of(spelling)
  spoken = sound.strip_suffix("e") else sound
  (_, label) = try endings.first_where(((suffix, _)) => spoken.ends_with(suffix))
  label
}

pub fn initial_of(spelling: Str) -> Text {
  unicode.upper(unicode.first_graphemes(letters(spelling), 1))
}

pub fn traits_of(spelling: Str) -> List<Trait> {
  var traits: List<Trait> = [:length(length_of(letters(spelling).char_count()))]
  if ending_of(spelling) is some(ending) { traits.push(:ending(ending)) }
  traits.push(:initial(initial_of(spelling)))
  traits
}

pub fn Trait.label(self) -> Text {
  match self {
    :length(length) => length.label
    :ending(text) | :initial(text) => text
  }
}

// Completes a sentence such as "You lean toward …" with the first two traits.
pub fn in_words(traits: [Trait]) -> Text {
  traits[..min(2, traits.size)].map(trait => trait.phrase()).join(", and ")
}

fn Trait.phrase(self) -> Text {
  match self {
    :length(length) => "{length.label.lower_ascii()} names"
    :ending(ending) => "names ending in {ending}"
    :initial(initial) => "names starting with {initial}"
  }
}

test "a name has a length, an ending by sound, and an initial" {
  for (spelling, expected) in [
    ("Nora", "Short -a N"), ("Norah", "Mid-length -a N"), ("Élodie", "Mid-length -y/-ie/-i E"),
    ("Juliette", "Long -t J"), ("Alice", "Mid-length -s A"), ("Willow", "Mid-length -o W"),
    ("Phoebe", "Mid-length -y/-ie/-i P"), ("Matthew", "Long M"),
  ] {
    expect traits_of(spelling).map(trait => trait.label()).join(" ") == expected
  }
}
