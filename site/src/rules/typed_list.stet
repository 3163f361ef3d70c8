// Reads a list of names as people type or paste it: cuts it into entries, and gathers their names.
import unicode
import ./names { Key, Name }
import ./typed_name { read_name }

// A spelling that's left out, since another spelling of the same name came before it.
pub data Fold { dropped: Name, kept: Name }

pub data NameList { names: List<Name> = [], folds: List<Fold> = [], unreadable: List<Text> = [] }

// Reads names that have commas, semicolons, tabs, line breaks, "&", "and" or "or" between them. Of
// two spellings, the first is kept.
pub fn read_names(typed: Str) -> NameList {
  claim every entry in entries_of(typed) { accounts_for(result, entry) }
  claim every fold in result.folds {
    result.names.has(fold.kept) and fold.kept.key == fold.dropped.key
  }

  // The names are exactly those that were typed, each once, and no good name is called unreadable.
  claim every key: Key {
    result.names.any(it => it.key == key) == mentions(typed, key)
  }

  claim are_different(result.names)
  claim every text in result.unreadable { not text.is_empty() and read_name(text) is none }

  claim every name in result.names { comes_first(name, entries_of(typed)) }

  var list = NameList {}
  entries = entries_of(typed)
  for at, text in entries {
    // No entry that has been read so far is lost.
    invariant every done in entries[..at] { accounts_for(list, done) }

    match read_name(text) {
      some(name) => list.add(name)
      none => if not text.is_empty() { list.unreadable.push(text) }
    }
  }

  list
}

fn NameList.add(edit self, name: Name) {
  if @names.first_where(it => it.key == name.key) is some(kept) {
    is_repeat = repeats(name, kept) or @folds.any(it => repeats(name, it.dropped))
    if not is_repeat { @folds.push(Fold { dropped: name, kept }) }
  } else {
    @names.push(name)
  }
}

// Only capitals are ignored. unicode.name_key would also take Thieß for Thiess.
fn repeats(name: Name, other: Name) -> Bool {
  name.key == other.key and unicode.lower(name.spelling) == unicode.lower(other.spelling)
}

// What the claims on a list are stated in

// Whether the text will be saved, or is listed under a reason why not. Capitals don't count.
spec fn accounts_for(list: NameList, text: Str) -> Bool {
  name = read_name(text) else return text.is_empty() or list.unreadable.has(text)
  list.names.any(it => unicode.lower(it.spelling) == unicode.lower(name.spelling))
    or list.folds.any(it => unicode.lower(it.dropped.spelling) == unicode.lower(name.spelling))
}

spec fn spells(entry: Str, key: Str) -> Bool { read_name(entry)?.key == key }

spec fn comes_first(name: Name, entries: [Text]) -> Bool {
  any at in 0..entries.size {
    read_name(entries[at]) == name
      and every earlier in entries[..at] { not spells(earlier, name.key) }
  }
}

// Whether a typed list has this name, in any spelling.
pub spec fn mentions(typed: Str, key: Str) -> Bool {
  any entry in entries_of(typed) { spells(entry, key) }
}

pub spec fn are_different(names: [Name]) -> Bool {
  every later in 0..names.size {
    every earlier in 0..later { names[earlier].key != names[later].key }
  }
}

// Cutting a list into entries: at punctuation, then at "and", and then at "or"

fn entries_of(typed: Str) -> List<Text> {
  // Whatever is between two separators is an entry, and nothing else is.
  claim every entry: Text {
    result.has(entry) == any piece in split_list(typed) {
      any words in split_at("and", words_of(piece)) { alternatives(words).has(entry) }
    }
  }

  split_list(typed).flat_map(piece => split_at("and", words_of(piece))).flat_map(alternatives)
}

fn split_list(typed: Str) -> List<Text> {
  // The pieces are all that was typed, in order, cut at every separator and nowhere else.
  claim result.flat_map(piece => utf8_chars(piece) + [','])
    == utf8_chars(typed).map(as_comma) + [',']
  claim every piece in result { not utf8_chars(piece).has(',') }

  var pieces = List<Text>(), piece = ""
  for c in typed.chars {
    invariant pieces.flat_map(done => utf8_chars(done) + [','])
        + utf8_chars(piece)
        + utf8_chars(_rest).map(as_comma)
      == utf8_chars(typed).map(as_comma)

    if c is ',' | ';' | '&' | '\t' | '\n'..='\r' | '\u{85}' | '\u{2028}' | '\u{2029}' {
      pieces.push(replace(edit piece, ""))
    } else {
      piece.push_char(c)
    }
  }

  pieces.push(piece)
  pieces
}

// A pasted list may have a spreadsheet's tabs, and any of Unicode's line breaks.
spec fn as_comma(code: Int) -> Int {
  if code is ';' | '&' | '\t' | 0xa..=0xd | 0x85 | 0x2028 | 0x2029 { ',' } else { code }
}

fn words_of(piece: Str) -> List<Text> { unicode.words(piece).map(word => "{word}") }

fn split_at(conjunction: Str, words: [Text]) -> List<List<Text>> {
  // The runs are all of the words, in order, cut at every such conjunction and nowhere else.
  claim result.flat_map(run => run + [""]) == words.map(word => as_cut(conjunction, word)) + [""]
  claim every run in result { not run.any(word => is_word(conjunction, word)) }

  var runs = List<List<Text>>(), run = List<Text>()
  for at, word in words {
    invariant runs.flat_map(done => done + [""]) + run
      == words[..at].map(done => as_cut(conjunction, done))

    if is_word(conjunction, word) { runs.push(replace(edit run, [])) } else { run.push(word) }
  }

  runs.push(run)
  runs
}

// No word is empty, so an empty one can stand for a cut.
spec fn as_cut(conjunction: Str, word: Str) -> Text {
  if is_word(conjunction, word) { "" } else { word }
}

// "and" is a word of its own in "•and" or "and.", but not in "Rock-and-Roll".
fn is_word(conjunction: Str, word: Str) -> Bool { bare(word).equals_no_case_ascii(conjunction) }

// The entries that "or" parts, and the name Or wherever that's what the word is.
fn alternatives(words: [Text]) -> List<Text> {
  claim every run in split_at("or", words) { result.has(as_entry(run)) }
  claim every entry in result {
    is_word("or", entry) or any run in split_at("or", words) { entry == as_entry(run) }
  }

  runs = split_at("or", words)
  ors = words.filter(word => is_word("or", word))
  var entries: List<Text> = [as_entry(runs[0])]
  for at in 1..runs.size {
    (before, word, after) = (runs[at - 1], ors[at - 1], runs[at])
    if the_name_or(before, word, after) is some(name) { entries.push(name) }
    entries.push(as_entry(after))
  }

  entries
}

// An "or" is the name Or if it stands alone, apart from a list marker before it and a full stop
// after. So it's a name in "Ada, or" and "2. or .", but not in "Ada or". In "Ada or Or", the second
// stands alone, since the first has already ended Ada's entry.
fn the_name_or(before: [Text], word: Text, after: [Text]) -> Text? {
  entry = as_entry(before + [word] + after)
  if is_word("or", entry) { entry } else { none }
}

fn as_entry(words: [Text]) -> Text { bare(words.join(" ")) }

// An entry without its list marker, and then without a final full stop that's the only one left.
fn bare(entry: Str) -> Text {
  rest = without_marker(entry)
  unicode.trim(if rest.count(".") == 1 { rest.trim_suffix(".") } else { rest })
}

fn without_marker(entry: Str) -> Str {
  (digits, rest) = unicode.split_prefix_where(entry, unicode.is_digit)
  sign = rest.first_chars(1)
  is_marker = if digits.is_empty() { sign is "-" | "–" | "*" | "•" } else { sign is "." | ")" }
  if is_marker { rest.trim_prefix(sign) } else { entry }
}
