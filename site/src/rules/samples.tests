import ./names { name_of }
import ./votes { Ballot, Mark, Vote }

// Each argument is a list of names with spaces between them.
pub fn ballot_of(love: Str = "", maybe: Str = "", no: Str = "", veto: Str = "") -> Ballot {
  var ballot: Ballot = Map()
  for (vote, spellings) in [
    (Vote.love, love),
    (Vote.maybe, maybe),
    (Vote.no, no),
    (Vote.veto, veto),
  ] {
    for spelling in spellings.words() { ballot[name_of(spelling).key] = Mark { vote, spelling } }
  }

  ballot
}
