// What the page says about a typed list before it's added. Only the voter's own ballot goes in.
import unicode
import ./names { Name, find_starter }
import ./typed_list { Fold, NameList }
import ./votes { Ballot, Mark }

pub type Note =
  | unreadable(Text)
  | replaces(Name, Mark)
  | joins_starter(Name, usual: Text)
  | folded(Fold)
  | has_space(Text)

pub fn notes_on(list: NameList, ballot: Ballot) -> List<Note> {
  // Nothing is left out, and no vote is replaced, without a note.
  claim every text in list.unreadable { result.has(:unreadable(text)) }
  claim every fold in list.folds { result.has(:folded(fold)) }
  claim every name in list.names {
    if ballot.get(name.key) is some(mark) {
      result.has(:replaces(name, mark))
    } else if find_starter(name.key) is some(starter) and starter.spellings[0] != name.spelling {
      result.has(:joins_starter(name, starter.spellings[0])) or any fold in list.folds {
        fold.kept == name
          and unicode.lower(fold.dropped.spelling) == unicode.lower(starter.spellings[0])
      }
    }
  }

  // An entry that might be several names never passes without a warning, whatever becomes of it.
  claim every text: Text {
    result.has(:has_space(text))
      == (text.has(' ')
        and (list.unreadable.has(text)
          or list.names.any(it => it.spelling == text)
          or list.folds.any(it => it.dropped.spelling == text)))
  }

  // Every note is true.
  claim every note in result {
    match note {
      :unreadable(text) => list.unreadable.has(text)
      :replaces(name, mark) => list.names.has(name) and ballot.get(name.key) == mark
      :joins_starter(name, usual) =>
        list.names.has(name) and find_starter(name.key)?.spellings[0] == usual
      :folded(fold) => list.folds.has(fold)
      :has_space(text) => text.has(' ')
    }
  }

  // No two notes read as opposites, with each spelling counting as the other.
  claim every note in result {
    if note is :joins_starter(name, usual) {
      every other in result {
        not (other is :folded(fold)
          and fold.kept == name
          and unicode.lower(fold.dropped.spelling) == unicode.lower(usual))
      }
    }
  }

  entries =
    list.unreadable + list.names.map(it => it.spelling) + list.folds.map(it => it.dropped.spelling)
  list.unreadable.map(text => Note.unreadable(text))
    + list.names.filter_map(name => note_on(name, list.folds, ballot))
    + list.folds.map(fold => Note.folded(fold))
    + entries.filter(text => text.has(' ')).map(text => Note.has_space(text))
}

fn note_on(name: Name, folds: [Fold], ballot: Ballot) -> Note? {
  if ballot.get(name.key) is some(mark) { return :replaces(name, mark) }
  usual = (try find_starter(name.key)).name().spelling

  // If the usual spelling is dropped, its own note already says that the two are one name.
  is_dropped =
    folds.any(it => it.kept == name and unicode.lower(it.dropped.spelling) == unicode.lower(usual))
  if usual == name.spelling or is_dropped { none } else { :joins_starter(name, usual) }
}
