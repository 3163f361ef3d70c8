// What someone might notice on saying a name together with the surname.
import ./sound { letters, sound_of }
import ./traits { initial_of }

pub fn remark_on(given: Str, surname: Str) -> Text? {
  if letters(surname).is_empty() { return none }
  (first, last) = (sound_of(given), sound_of(surname))
  if first == last { return "Sounds just like the surname" }
  if first.size >= 3 and last.bytes.ends_with(first.bytes[first.size - 3..]) {
    return "The two endings echo"
  }

  if runs_together(first, last) { return "Runs into the surname when said quickly" }
  initial = initial_of(given)
  if initial == initial_of(surname) { "Matching initials: {initial}.{initial}." } else { none }
}

fn runs_together(first: Str, last: Str) -> Bool {
  spoken = first.strip_suffix("e") else first
  ["b", "d", "f", "k", "l", "m", "n", "p", "r", "s", "t", "v"].any(
    consonant => spoken.ends_with(consonant)
      and last.starts_with(consonant)
      and not last.starts_with("{consonant}h")
  )
}

expect remark_on("Taylor", "Tailor") == "Sounds just like the surname"
expect remark_on("Jackson", "Wilson") == "The two endings echo"
expect remark_on("Alice", "Smith") == "Runs into the surname when said quickly"
expect remark_on("Alice", "Shaw") is none
expect remark_on("Otto", "Okafor") == "Matching initials: O.O."
expect remark_on("Ada", each("Okafor", "")) is none
