// Checks and tidies one name that someone has typed.
import unicode
import ./names { Name, name_of }
import ./sound { is_written }

pub const max_name_length = 24

// Tidies what someone typed. Returns none if it can't be a name.
pub fn read_name(typed: Str) -> Name? {
  // A typed name is folded by the spelling that's shown for it.
  claim if result is some(name) { name.key == name_of(name.spelling).key }

  spelling = unicode.nfc(unicode.words(typed).join(" "))
  if spelling.char_count() > max_name_length { return none }
  if not spelling.chars.any(unicode.is_letter) { return none }
  if not spelling.chars.all(c => is_written(c) or c is ' ' | '-' | '\'' | '’' | '.') { return none }
  if spelling.chars.any(is_disguised) or mixes_alphabets(spelling) { return none }
  name_of(with_tidy_capitals(spelling))
}

// Mixed capitals stay as typed, and so do two initials.
fn with_tidy_capitals(spelling: Str) -> Text {
  lower = unicode.lower(spelling)
  if spelling == lower { return capitalized(spelling) }
  if spelling.chars.any(unicode.is_lower) or spelling.char_list().count(unicode.is_upper) < 3 {
    return spelling
  }

  // Lowering a Turkish İ leaves its dot as a separate mark, which only a capital needs.
  unicode.nfc(capitalized(lower).replace("i\u{307}", "i"))
}

fn capitalized(name: Str) -> Text {
  var text = "", starts_word = true
  for c in name.chars {
    text.push_char(if starts_word { unicode.title_char(c) } else { c })
    starts_word = c is ' ' | '-' | '.'
  }

  text
}

// Unicode counts these as styled, but Armenian, Thai and Lao names are normally typed with them.
const everyday_ligatures = ['\u{587}', '\u{e33}', '\u{eb3}', '\u{edc}', '\u{edd}']

// Whether a character is invisible, or only a styled form of plain letters, as a ligature is. A
// name with one would look like another without folding into it, and so would get past a veto.
pub fn is_disguised(c: Char) -> Bool {
  if c <= '\u{7f}' or everyday_ligatures.has(c) { return false }
  unicode.is_default_ignorable(c)
    or (unicode.is_letter(c) and unicode.nfkc("{c}") != unicode.nfc("{c}"))
}

// These three have letters that look the same, so a name that mixes them would get past a veto too.
pub fn mixes_alphabets(text: Str) -> Bool {
  [unicode.Script.latin, unicode.Script.greek, unicode.Script.cyrillic].count(
    alphabet => text.chars.any(c => unicode.script(c) == alphabet)
  ) > 1
}
