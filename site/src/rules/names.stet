// The starter list, and the keys that say which spellings are one name.
import json { Json }
import unicode
import ./sound { letters, sound_of }

// Identifies a name, whichever way it's spelled. A starter name's key is its usual spelling, such
// as "Catherine". Any other name's key is its sound, such as "~marigold".
pub type Key = Text
type StarterKey = Key where not it.starts_with("~")

// A name in one of its spellings.
pub data Name is Json { key: Key, spelling: Text }

pub table Kind | heading: Str | label: Str {
  girl         | "Girls"      | "For a girl"
  boy          | "Boys"       | "For a boy"
  either       | "Either"     | "For either"
}

// The usual spelling comes first.
pub data Starter { kind: Kind, spellings: List<Text>, origin: Text, meaning: Text }
  where spellings.size > 0

const starter_file: Str = embed "starter_names.txt"
pub const starters: List<Starter> = starter_file.lines().map(parse_starter)
const starter_by_key = Map.of(starters, starter => (starter.name().key, starter))
const key_by_letters = index_spellings(letters)
const key_by_sound = index_spellings(sound_of)

fn parse_starter(line: Str) -> Starter {
  [kind, spellings, origin, meaning] =
    line.split_text(" | ").list() else panic("a starter name has four columns")

  Starter {
    kind: Kind.from_name(kind) else panic("a starter name is for a girl, a boy or either"),
    spellings: spellings.split_text(", ").list().map(spelling => "{spelling}"),
    origin,
    meaning,
  }
}

fn index_spellings(simplify: fn(Str) -> Text) -> Map<Text, StarterKey> {
  var index = Map<Text, StarterKey>()
  for starter in starters {
    for spelling in starter.spellings { index[simplify(spelling)] = starter.name().key }
  }

  index
}

pub fn Starter.name(self) -> Name { Name { key: @spellings[0], spelling: @spellings[0] } }

pub fn find_starter(key: Str) -> Starter? { starter_by_key.get(key) }

// This spelling, and then the others on the starter list.
pub fn Name.spellings(self) -> List<Text> {
  listed = find_starter(@key)?.spellings else []
  [@spelling] + listed.filter(other => other != @spelling)
}

// A listed spelling goes before a sound, which keeps Noa and Noah apart.
pub fn name_of(spelling: Str) -> Name {
  claim result.spelling == spelling

  sound = sound_of(spelling)
  key = key_by_letters.get(letters(spelling)) else key_by_sound.get(sound) else "~{sound}"
  Name { key, spelling }
}

pub proof fn capitals_never_count(one: Str, other: Str) {
  require unicode.lower(one) == unicode.lower(other)
  claim name_of(one).key == name_of(other).key
}

pub proof fn only_letters_count(one: Str, other: Str) {
  require letters(one) == letters(other)
  claim name_of(one).key == name_of(other).key
}

// Only the starter list can part two spellings that sound alike.
pub proof fn one_sound_is_one_name(one: Str, other: Str) {
  require sound_of(one) == sound_of(other)
  require not key_by_letters.has(letters(one)), not key_by_letters.has(letters(other))
  claim name_of(one).key == name_of(other).key
}

// And only it can join two that don't, so a vote on an added name never lands on another sound.
pub proof fn two_sounds_are_two_names(one: Str, other: Str) {
  require sound_of(one) != sound_of(other)
  require name_of(one).key.starts_with("~")
  claim name_of(one).key != name_of(other).key
}
