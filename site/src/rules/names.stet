// The starter list, and how a typed name finds its place in it.
import json { Json }
import unicode
import ./sound { is_written, letters, sound_of }

pub const max_name_length = 24

// Identifies a name, whichever way it's spelled. A starter name's key is its usual spelling, such
// as "Catherine". Any other name's key is its sound, such as "~marigold".
pub type Key = Text
type StarterKey = Key where not it.starts_with("~")

// A name in one of its spellings.
pub data Name is Json { key: Key, spelling: Text }

pub table Kind | heading: Str | label: Str {
  girl         | "Girls"      | "For a girl"
  boy          | "Boys"       | "For a boy"
  either       | "Either"     | "For either"
}

// The usual spelling comes first.
pub data Starter { kind: Kind, spellings: List<Text>, origin: Text, meaning: Text }
  where spellings.size > 0

const starter_file: Str = embed "starter_names.txt"
pub const starters: List<Starter> = starter_file.lines().map(parse_starter)
const starter_by_key = Map.of(starters, starter => (starter.name().key, starter))
const key_by_letters = index_spellings(letters)
const key_by_sound = index_spellings(sound_of)

fn parse_starter(line: Str) -> Starter {
  [kind, spellings, origin, meaning] =
    line.split_text(" | ").list() else panic("a starter name has four columns")

  Starter {
    kind: Kind.from_name(kind) else panic("a starter name is for a girl, a boy or either"),
    spellings: spellings.split_text(", ").list().map(spelling => "{spelling}"),
    origin,
    meaning,
  }
}

fn index_spellings(simplify: fn(Str) -> Text) -> Map<Text, StarterKey> {
  var index = Map<Text, StarterKey>()
  for starter in starters {
    for spelling in starter.spellings { index[simplify(spelling)] = starter.name().key }
  }

  index
}

pub fn Starter.name(self) -> Name { Name { key: @spellings[0], spelling: @spellings[0] } }

pub fn find_starter(key: Str) -> Starter? { starter_by_key.get(key) }

// This spelling, and then the others on the starter list.
pub fn Name.spellings(self) -> List<Text> {
  listed = find_starter(@key)?.spellings else []
  [@spelling] + listed.filter(other => other != @spelling)
}

// A listed spelling goes before a sound, which keeps Noa and Noah apart.
pub fn name_of(spelling: Str) -> Name {
  claim result.spelling == spelling

  sound = sound_of(spelling)
  key = key_by_letters.get(letters(spelling)) else key_by_sound.get(sound) else "~{sound}"
  Name { key, spelling }
}

pub proof fn capitals_never_count(one: Str, other: Str) {
  require unicode.lower(one) == unicode.lower(other)
  claim name_of(one).key == name_of(other).key
}

pub proof fn only_letters_count(one: Str, other: Str) {
  require letters(one) == letters(other)
  claim name_of(one).key == name_of(other).key
}

// Only the starter list can part two spellings that sound alike.
pub proof fn one_sound_is_one_name(one: Str, other: Str) {
  require sound_of(one) == sound_of(other)
  require not key_by_letters.has(letters(one)), not key_by_letters.has(letters(other))
  claim name_of(one).key == name_of(other).key
}

// And only it can join two that don't, so a vote on an added name never lands on another sound.
pub proof fn two_sounds_are_two_names(one: Str, other: Str) {
  require sound_of(one) != sound_of(other)
  require name_of(one).key.starts_with("~")
  claim name_of(one).key != name_of(other).key
}

// Tidies what someone typed. Returns none if it can't be a name.
pub fn read_name(typed: Str) -> Name? {
  // A typed name is folded by the spelling that's shown for it.
  claim if result is some(name) { name.key == name_of(name.spelling).key }

  spelling = unicode.nfc(unicode.words(typed).join(" "))
  if spelling.char_count() > max_name_length { return none }
  if not spelling.chars.any(unicode.is_letter) { return none }
  if not spelling.chars.all(c => is_written(c) or c is ' ' | '-' | '\'' | '’' | '.') { return none }
  if spelling.chars.any(is_disguised) or mixes_alphabets(spelling) { return none }
  name_of(with_tidy_capitals(spelling))
}

// Mixed capitals stay as typed, and so do two initials.
fn with_tidy_capitals(spelling: Str) -> Text {
  lower = unicode.lower(spelling)
  if spelling == lower { return capitalized(spelling) }
  if spelling.chars.any(unicode.is_lower) or spelling.char_list().count(unicode.is_upper) < 3 {
    return spelling
  }

  // Lowering a Turkish İ leaves its dot as a separate mark, which only a capital needs.
  unicode.nfc(capitalized(lower).replace("i\u{307}", "i"))
}

// Unicode counts these as styled, but Armenian, Thai and Lao names are normally typed with them.
const everyday_ligatures = ['\u{587}', '\u{e33}', '\u{eb3}', '\u{edc}', '\u{edd}']

// Whether a character is invisible, or only a styled form of plain letters, as a ligature is. A
// name with one would look like another without folding into it, and so would get past a veto.
pub fn is_disguised(c: Char) -> Bool {
  if c <= '\u{7f}' or everyday_ligatures.has(c) { return false }
  unicode.is_default_ignorable(c)
    or (unicode.is_letter(c) and unicode.nfkc("{c}") != unicode.nfc("{c}"))
}

// These three have letters that look the same, so a name that mixes them would get past a veto too.
pub fn mixes_alphabets(text: Str) -> Bool {
  [unicode.Script.latin, unicode.Script.greek, unicode.Script.cyrillic].count(
    alphabet => text.chars.any(c => unicode.script(c) == alphabet)
  ) > 1
}

// A spelling that's left out, since another spelling of the same name came before it.
pub data Fold { dropped: Name, kept: Name }

pub data NameList { names: List<Name> = [], folds: List<Fold> = [], unreadable: List<Text> = [] }

// Whether the text will be saved, or is listed under a reason why not. Capitals don't count.
spec fn accounts_for(list: NameList, text: Str) -> Bool {
  name = read_name(text) else return text.is_empty() or list.unreadable.has(text)
  list.names.any(it => unicode.lower(it.spelling) == unicode.lower(name.spelling))
    or list.folds.any(it => unicode.lower(it.dropped.spelling) == unicode.lower(name.spelling))
}

spec fn spells(entry: Str, key: Str) -> Bool { read_name(entry)?.key == key }

spec fn comes_first(name: Name, entries: [Text]) -> Bool {
  any at in 0..entries.size {
    read_name(entries[at]) == name
      and every earlier in entries[..at] { not spells(earlier, name.key) }
  }
}

// Whether a typed list has this name, in any spelling.
pub spec fn mentions(typed: Str, key: Str) -> Bool {
  any entry in entries_of(typed) { spells(entry, key) }
}

pub spec fn are_different(names: [Name]) -> Bool {
  every later in 0..names.size {
    every earlier in 0..later { names[earlier].key != names[later].key }
  }
}

// Reads names that have commas, semicolons, tabs, line breaks, "&", "and" or "or" between them. Of
// two spellings, the first is kept.
pub fn read_names(typed: Str) -> NameList {
  claim every entry in entries_of(typed) { accounts_for(result, entry) }
  claim every fold in result.folds {
    result.names.has(fold.kept) and fold.kept.key == fold.dropped.key
  }

  // The names are exactly those that were typed, each once, and no good name is called unreadable.
  claim every key: Key {
    result.names.any(it => it.key == key) == mentions(typed, key)
  }

  claim are_different(result.names)
  claim every text in result.unreadable { not text.is_empty() and read_name(text) is none }

  claim every name in result.names { comes_first(name, entries_of(typed)) }

  var list = NameList {}
  entries = entries_of(typed)
  for at, text in entries {
    // No entry that has been read so far is lost.
    invariant every done in entries[..at] { accounts_for(list, done) }

    match read_name(text) {
      some(name) => list.add(name)
      none => if not text.is_empty() { list.unreadable.push(text) }
    }
  }

  list
}

fn entries_of(typed: Str) -> List<Text> {
  // Whatever is between two separators is an entry, and nothing else is.
  claim every entry: Text {
    result.has(entry) == any piece in split_list(typed) {
      any words in split_at("and", words_of(piece)) { alternatives(words).has(entry) }
    }
  }

  split_list(typed).flat_map(piece => split_at("and", words_of(piece))).flat_map(alternatives)
}

fn words_of(piece: Str) -> List<Text> { unicode.words(piece).map(word => "{word}") }

// The entries that "or" parts. Or is also a name, so it's kept where it's a whole entry.
fn alternatives(words: [Text]) -> List<Text> {
  claim every run in split_at("or", words) { result.has(as_entry(run)) }
  claim every entry in result {
    is_word("or", entry) or any run in split_at("or", words) { entry == as_entry(run) }
  }

  runs = split_at("or", words)
  ors = words.filter(word => is_word("or", word))
  var entries = List<Text>()
  for at, run in runs {
    entries.push(as_entry(run))
    if ors.get(at) is some(word) {
      uncut = as_entry(run + [word] + runs[at + 1])
      if is_word("or", uncut) { entries.push(uncut) }
    }
  }

  entries
}

fn as_entry(words: [Text]) -> Text { bare(words.join(" ")) }

// An entry without its list marker, and then without a final full stop that's the only one left.
fn bare(entry: Str) -> Text {
  rest = without_marker(entry)
  unicode.trim(if rest.count(".") == 1 { rest.trim_suffix(".") } else { rest })
}

fn without_marker(entry: Str) -> Str {
  (digits, rest) = unicode.split_prefix_where(entry, unicode.is_digit)
  sign = rest.first_chars(1)
  is_marker = if digits.is_empty() { sign is "-" | "–" | "*" | "•" } else { sign is "." | ")" }
  if is_marker { rest.trim_prefix(sign) } else { entry }
}

// "and" is a word of its own in "•and" or "and.", but not in "Rock-and-Roll".
fn is_word(conjunction: Str, word: Str) -> Bool { bare(word).equals_no_case_ascii(conjunction) }

fn split_at(conjunction: Str, words: [Text]) -> List<List<Text>> {
  // The runs are all of the words, in order, cut at every such conjunction and nowhere else.
  claim result.flat_map(run => run + [""]) == words.map(word => as_cut(conjunction, word)) + [""]
  claim every run in result { not run.any(word => is_word(conjunction, word)) }

  var runs = List<List<Text>>(), run = List<Text>()
  for at, word in words {
    invariant runs.flat_map(done => done + [""]) + run
      == words[..at].map(done => as_cut(conjunction, done))

    if is_word(conjunction, word) { runs.push(replace(edit run, [])) } else { run.push(word) }
  }

  runs.push(run)
  runs
}

// No word is empty, so an empty one can stand for a cut.
spec fn as_cut(conjunction: Str, word: Str) -> Text {
  if is_word(conjunction, word) { "" } else { word }
}

// A pasted list may have a spreadsheet's tabs, and any of Unicode's line breaks.
spec fn as_comma(code: Int) -> Int {
  if code is ';' | '&' | '\t' | 0xa..=0xd | 0x85 | 0x2028 | 0x2029 { ',' } else { code }
}

fn split_list(typed: Str) -> List<Text> {
  // The pieces are all that was typed, in order, cut at every separator and nowhere else.
  claim result.flat_map(piece => utf8_chars(piece) + [','])
    == utf8_chars(typed).map(as_comma) + [',']
  claim every piece in result { not utf8_chars(piece).has(',') }

  var pieces = List<Text>(), piece = ""
  for c in typed.chars {
    invariant pieces.flat_map(done => utf8_chars(done) + [','])
        + utf8_chars(piece)
        + utf8_chars(_rest).map(as_comma)
      == utf8_chars(typed).map(as_comma)

    if c is ',' | ';' | '&' | '\t' | '\n'..='\r' | '\u{85}' | '\u{2028}' | '\u{2029}' {
      pieces.push(replace(edit piece, ""))
    } else {
      piece.push_char(c)
    }
  }

  pieces.push(piece)
  pieces
}

fn NameList.add(edit self, name: Name) {
  if @names.first_where(it => it.key == name.key) is some(kept) {
    is_repeat = name.repeats(kept) or @folds.any(it => name.repeats(it.dropped))
    if not is_repeat { @folds.push(Fold { dropped: name, kept }) }
  } else {
    @names.push(name)
  }
}

// Only capitals are ignored. unicode.name_key would also take Thieß for Thiess.
fn Name.repeats(self, other: Name) -> Bool {
  @key == other.key and unicode.lower(@spelling) == unicode.lower(other.spelling)
}

fn capitalized(name: Str) -> Text {
  var text = "", starts_word = true
  for c in name.chars {
    text.push_char(if starts_word { unicode.title_char(c) } else { c })
    starts_word = c is ' ' | '-' | '.'
  }

  text
}
