// Who is choosing, and for whom.
import json { Json }
import unicode
import ./names { Kind }
import ./votes { Person }

// The part of the starter list that fresh names come from.
pub table Pool | label: Str {
  girls        | "Girls’ names"
  boys         | "Boys’ names"
  everything   | "All names"
}

pub table Pool.has(self, kind: Kind) -> Bool {
  :girls | :boy  => false
  :boys  | :girl => false
  _      | _     => true
}

pub data Couple is Json { first: Text, second: Text, surname: Text, pool: Pool }

pub fn Couple.name(self, person: Person) -> Text {
  if person == :first { @first } else { @second }
}

// Says what's wrong with the two people's names, if anything is.
pub fn Couple.problem(self) -> Text? {
  if @first.is_empty() or @second.is_empty() { return "Please give both of your names." }
  if unicode.name_key(@first) == unicode.name_key(@second) {
    return "Use two different names, so that you can tell whose turn it is."
  }

  none
}

pub fn Couple.full_name(self, given: Str) -> Text {
  if @surname.is_empty() { given } else { "{given} {@surname}" }
}
