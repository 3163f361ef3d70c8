// Who is choosing, and for whom.
import json { Json }
import ./names { Kind }
import ./votes { Person }

// The part of the starter list that fresh names come from.
pub table Pool | label: Str {
  girls        | "Girls’ names"
  boys         | "Boys’ names"
  everything   | "All names"
}

pub table Pool.has(self, kind: Kind) -> Bool {
  :girls | :boy  => false
  :boys  | :girl => false
  _      | _     => true
}

pub data Couple is Json { first: Text, second: Text, surname: Text, pool: Pool }

pub fn Couple.name(self, person: Person) -> Text {
  if person == :first { @first } else { @second }
}
