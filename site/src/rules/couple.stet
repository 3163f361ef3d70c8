// Who is choosing, and for whom.
import json { Json }
import unicode
import ./names { Kind }
import ./votes { Person }

// The part of the starter list that fresh names come from.
pub table Pool | label: Str {
  girls        | "Girls’ names"
  boys         | "Boys’ names"
  everything   | "All names"
}

pub table Pool.has(self, kind: Kind) -> Bool {
  :girls | :boy  => false
  :boys  | :girl => false
  _      | _     => true
}

pub data Couple is Json { first: Text, second: Text, surname: Text, pool: Pool }

pub fn Couple.name(self, person: Person) -> Text {
  if person == :first { @first } else { @second }
}

// Says what's wrong with the two people's names, if anything is.
pub fn Couple.problem(self) -> Text? {
  if @first.is_empty() or @second.is_empty() { return "Please give both of your names." }
  if unicode.name_key(@first) == unicode.name_key(@second) {
    return "Use two different names, so that you can tell whose turn it is."
  }

  none
}

// Says why these details can't replace the saved ones, if they can't. A corrected name can't always
// be told from another person, so nobody may take the name that their partner has now.
pub fn Couple.problem_replacing(self, saved: Couple) -> Text? {
  if @problem() is some(problem) { return problem }
  for person in Person.all {
    taken = saved.name(person.partner())
    if unicode.name_key(@name(person)) == unicode.name_key(taken) {
      own = saved.name(person)
      return "{own} can’t take the name {taken}, since {own}’s votes would then show as {taken}’s."
    }
  }

  none
}

pub fn Couple.full_name(self, given: Str) -> Text {
  if @surname.is_empty() { given } else { "{given} {@surname}" }
}
