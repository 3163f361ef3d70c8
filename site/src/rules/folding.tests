// Which spellings are one name. These tests build names from parts, and use none of the code's
// tables.
import codec
import sha256
import unicode
import ./names { Key, name_of, starters }
import ./samples { Word, as_typed, plainly }
import ./sound { sound_of }
import ./typed_name { read_name }

// Each entry is one sound, in the ways that it's written.
const beginnings = [
  "Ka Ca", "Ko Co", "Ke", "Ki Ky", "Sa", "Za", "Se Ce", "Si Sy Ci Cy", "Cha", "Sha", "Fe Phe",
  "Kri Cri Chri", "Klo Clo Chlo Khlo", "Kwi Qui", "Ma", "Na", "Mai May Mae", "Me", "Mee", "Mo",
  "Moo",
]

// A consonant's single spellings, and its double ones.
const middles = [
  ("l", "ll"), ("r", "rr"), ("n", "nn"), ("m", "mm"), ("d", "dd"), ("t", "tt"), ("th", ""),
  ("f ph", "ff"), ("v", ""), ("k", "kk ck"), ("x ks", ""),
]

const final_i = "i y ie ee ey"

const endings = [
  "a ah",
  "e",
  "o",
  "ia ya iah",
  "ay aye ae",
  "ai",
  "en an in on yn ynn",
  "er",
  final_i,
]

// Every name that those parts make, in groups that sound alike.
fn groups() -> List<List<Text>> {
  var found = List<List<Text>>()
  for beginning in beginnings {
    for (single, double) in middles {
      for ending in endings {
        // A double consonant is heard only before a final i, as in Ellie and Eli.
        if ending == final_i and double != "" {
          found.push(spell(beginning, single, ending))
          found.push(spell(beginning, double, ending))
        } else {
          found.push(spell(beginning, "{single} {double}", ending))
        }
      }
    }
  }

  found
}

fn spell(beginning: Str, middle: Str, ending: Str) -> List<Text> {
  var spellings = List<Text>()
  for a in beginning.words() {
    for b in middle.words() {
      for c in ending.words() { spellings.push("{a}{b}{c}") }
    }
  }

  spellings
}

test "made-up names fold together exactly when each of their parts sounds the same" {
  set_time_limit(120s)
  var taken_by = Map<Key, Text>()
  for group in groups() {
    key = name_of(group[0]).key
    expect group.filter(spelling => name_of(spelling).key != key) == []
    expect taken_by.get_or_insert(key, group[0]) == group[0]
  }
}

// If this fails, a saved veto may no longer cover its name. Even a new starter name does that, to
// anyone who had added it themselves. Migrate the saved keys before you change the digest.
test "spellings have the keys that their votes were saved under" {
  set_time_limit(120s)
  spellings = starters.flat_map(starter => starter.spellings) + groups().map(group => group[0])
  keys = spellings.map(spelling => "{spelling} {name_of(spelling).key}").sorted()
  expect codec.hex(sha256.sha256(keys.join("\n"))).first_bytes(16) == "b945af55154948de"
}

test "capitals, accents, spaces and punctuation never make another name" (word: Word) {
  for typed in [as_typed(word), unicode.nfc(as_typed(word))] {
    expect read_name(typed)?.key == name_of(plainly(word)).key
  }
}

// The consonants that English has only one way to write, each run of them once.
fn skeleton(text: Str) -> List<u8> {
  var found = List<u8>()
  for letter in text.bytes {
    if "bdjlmnrtvz".has(letter) and found.last() != letter { found.push(letter) }
  }

  found
}

test "folding never loses, adds or moves a plain consonant" (word: Word) {
  expect skeleton(sound_of(plainly(word))) == skeleton(plainly(word))
}

test "a starter name is found however it's typed, and its card offers only its own spellings" {
  for starter in starters {
    for spelling in starter.spellings {
      for typed in [unicode.upper(spelling), unicode.lower(spelling), unicode.nfd(spelling)] {
        name = read_name(typed) else panic("{typed} is a name")
        expect name.key == starter.spellings[0]
        expect name.spellings().all(offered => name_of(offered).key == name.key)
      }
    }
  }
}

// An unlisted spelling of a sound that two starter names have can join only one of them.
test "only Noah sounds like another starter name" {
  var first_with = Map<Text, Key>(), clashes = List<Text>()
  for starter in starters {
    for spelling in starter.spellings {
      first = first_with.get_or_insert(sound_of(spelling), starter.spellings[0])
      if first != starter.spellings[0] { clashes.push("{first} {spelling}") }
    }
  }

  expect clashes == ["Noah Noa"]
}
