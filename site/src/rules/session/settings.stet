// What a save in Settings may change.
part of session

// Corrects the couple's details. Returns false if the change is refused.
pub fn Session.set_couple(edit self, couple: Couple, seed: Int) -> Bool {
  spec first = unicode.name_key(couple.first)
  spec second = unicode.name_key(couple.second)
  spec are_two_names = couple.first != "" and couple.second != "" and first != second
  spec takes_partners_name =
    first == unicode.name_key(old @couple.second) or second == unicode.name_key(old @couple.first)

  claim result == (are_two_names and not takes_partners_name)
  claim if result {
    identical(self, Session { ..old self, couple, stage: @stage })
  }

  claim if not result { identical(self, old self) }

  // Only a new choice of names to suggest changes a hand, and only one that nobody has seen.
  claim if result
      and couple.pool != old @couple.pool
      and (old @stage) is :turn(before)
      and before.is_unseen {
    @stage is :turn(now) and now.waiting == deal(@votes, before.voter, couple.pool, seed)
  } else {
    identical(@stage, old @stage)
  }

  if couple.problem_replacing(@couple) is not none { return false }
  if couple.pool != @couple.pool and @stage is :turn(turn) and turn.is_unseen {
    @stage = new_turn(@votes, turn.voter, couple, seed)
  }

  @couple = couple
  true
}
