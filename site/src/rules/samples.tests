// Ballots and made-up names that tests share.
import ./names { name_of }
import ./votes { Ballot, Mark, Vote }

// Each argument is a list of names with spaces between them.
pub fn ballot_of(love: Str = "", maybe: Str = "", no: Str = "", veto: Str = "") -> Ballot {
  var ballot: Ballot = Map()
  for (vote, spellings) in [
    (Vote.love, love),
    (Vote.maybe, maybe),
    (Vote.no, no),
    (Vote.veto, veto),
  ] {
    for spelling in spellings.words() { ballot[name_of(spelling).key] = Mark { vote, spelling } }
  }

  ballot
}

// A made-up name for a test to draw, with any capitals, accents and punctuation.
pub type Word = List<Written> where 1 <= it.size <= 8
pub data Written { letter: Letter, is_capital: Bool, accent: Accent, gap: Gap }
pub type Letter = u8 where 'a' <= it <= 'z'

pub table Accent | mark: Str {
  plain          | ""
  acute          | "\u{301}"
  diaeresis      | "\u{308}"
  cedilla        | "\u{327}"
}

pub table Gap      | text: Str {
  joined           | ""
  space            | " "
  no_break_space   | "\u{a0}"
  hyphen           | "-"
  apostrophe       | "'"
  curly_apostrophe | "’"
  period           | "."
}

pub fn plainly(word: Word) -> Text { word.map(it => "{Char(it.letter)}").join("") }

pub fn as_typed(word: Word) -> Text {
  word
    .map(it => {
      letter = "{Char(it.letter)}"
      "{if it.is_capital { letter.upper_ascii() } else { letter }}{it.accent.mark}{it.gap.text}"
    })
    .join("")
}
