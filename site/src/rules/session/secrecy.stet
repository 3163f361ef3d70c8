// Proofs that a turn tells its voter nothing about the partner's votes. The page runs none of this.
part of session

// The two are in the same turn, and agree on the voter's own votes and on the last reveal, which
// both people saw. The partner's votes may be anything.
spec fn differ_only_in_secrets(one: Session, other: Session, voter: Person) -> Bool {
  one.is_turn_of(voter)
    and identical(one.stage, other.stage)
    and one.revealed == other.revealed
    and identical(one.votes.ballot(voter), other.votes.ballot(voter))
}

pub proof fn a_turn_shows_nothing_of_the_partner(one: Session, other: Session, voter: Person) {
  require differ_only_in_secrets(one, other, voter)
  claim identical(one.scene(), other.scene())
}

// So adding a name is no way to find out whether the partner has vetoed it, or loves it.
pub proof fn a_vote_uncovers_nothing(
  one: Session,
  other: Session,
  voter: Person,
  name: Name,
  vote: Vote,
) {
  require differ_only_in_secrets(one, other, voter)
  claim differ_only_in_secrets(
    after_adding(one, voter, name, vote),
    after_adding(other, voter, name, vote),
    voter,
  )

  claim differ_only_in_secrets(
    after_card(one, voter, name, vote),
    after_card(other, voter, name, vote),
    voter,
  )
}

// Nor is Undo: the card comes back whatever the partner has said about it.
pub proof fn an_undo_uncovers_nothing(one: Session, other: Session, voter: Person) {
  require differ_only_in_secrets(one, other, voter)
  claim differ_only_in_secrets(after_undo(one, voter), after_undo(other, voter), voter)
}

// These are only for the proofs above, since a claim can't call a method that edits.
fn after_adding(session: Session, voter: Person, name: Name, vote: Vote) -> Session {
  var after = session
  after.vote_without_undo(voter, name, vote)
  after
}

fn after_card(session: Session, voter: Person, name: Name, vote: Vote) -> Session {
  var after = session
  after.vote_with_undo(voter, name, vote)
  after
}

fn after_undo(session: Session, voter: Person) -> Session {
  var after = session
  after.undo_vote(voter)
  after
}
