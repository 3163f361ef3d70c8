// Reduces a name to how it sounds in English, so that its spellings can be folded together.
//
// The rules are cautious, since it's worse to merge two names than to ask about one twice. Votes on
// people's own additions are saved under these sounds, so a change here needs a migration.
import unicode

// These Latin letters aren't a plain letter with an accent on it.
const special_letters = [("ø", "o"), ("ł", "l"), ("đ", "d"), ("ı", "i"), ("æ", "ae"), ("ß", "ss")]

// A final e is silent, except in names like these.
const spoken_final_e = [
  "ariadne", "calliope", "chloe", "daphne", "hermione", "jesse", "khloe", "penelope", "persephone",
  "phoebe", "zoe",
]

// These apply in order. A $ marks the end of the name, a C is the sound that begins Charlie, and an
// A is the one that ends May.
const respellings = [
  ("leigh$", "li$"), ("aye$", "A$"), ("ay$", "A$"), ("ae$", "A$"), ("ph", "f"), ("qu", "kw"),
  ("x", "ks"), ("chr", "kr"), ("chl", "kl"), ("khl", "kl"), ("ch", "C"), ("y", "i"), ("ce", "se"),
  ("ci", "si"), ("c", "k"), ("ae", "ai"), ("ei$", "i$"), ("ie$", "i$"), ("ee$", "i$"),
  ("ah$", "a$"),
]

// The name's letters in lower case, without accents, spaces or punctuation.
pub fn letters(name: Str) -> Text {
  var plain = ""
  for c in unicode.nfd(unicode.lower(name)).chars {
    if is_written(c) and not is_accent(c) { plain.push_char(c) }
  }

  for (special, usual) in special_letters { plain = plain.replace(special, usual) }
  unicode.nfc(plain)
}

// Marks count as well as letters, since many scripts write their vowels with them.
pub fn is_written(c: Char) -> Bool { unicode.is_letter(c) or unicode.mark_category(c) is not none }

fn is_accent(c: Char) -> Bool { c is '\u{300}'..='\u{36f}' }

pub fn sound_of(name: Str) -> Text {
  plain = letters(name)
  var sound = if spoken_final_e.has(plain) { "{plain}e$" } else { "{plain}$" }
  for (written, spoken) in respellings { sound = sound.replace(written, spoken) }
  sound = sound.replace("$", "")
  if has_telling_double(sound) { sound } else { blur_last_vowel(without_doubles(sound)) }
}

// A double letter before a final i shortens the vowel, which is what tells Ellie from Eli.
fn has_telling_double(sound: Str) -> Bool {
  stem = sound.strip_suffix("i") else return false
  stem.size >= 2 and stem[stem.size - 1] == stem[stem.size - 2]
}

// Keeps "ee" and "oo", which don't sound like one e or o.
fn without_doubles(sound: Str) -> Text {
  var single = ""
  var previous: Char? = none
  for c in sound.chars {
    if previous != c or c is 'e' | 'o' or c is not 'a'..='z' { single.push_char(c) }
    previous = c
  }

  single
}

// The last vowels of Aidan, Aiden and Aidyn are unstressed, so they all sound alike.
fn blur_last_vowel(sound: Str) -> Text {
  for ending in ["an", "in", "on"] {
    stem = sound.strip_suffix(ending) else continue
    last = stem.bytes.last() else continue
    if stem.bytes.any(is_vowel) and not is_vowel(last) { return "{stem}en" }
  }

  sound
}

fn is_vowel(letter: u8) -> Bool { letter is 'a' | 'e' | 'i' | 'o' | 'u' }
