// A private turn: dealing it, voting in it, Undo, and ending it.
part of session

pub data Turn {
  voter: Person,
  waiting: List<Name>,
  judged: List<Name> = [],
  // The judged cards that still have the vote given on them, oldest first. A save from before this
  // was kept has none, since any of its votes may have been replaced.
  undoable: List<Name> = [],
  // True until the turn is first uncovered. One from a save that doesn't say may have been seen.
  is_unseen: Bool = false,
  // The spellings of the votes that Undo took back. The cards themselves stay as they were dealt.
  undone_spellings: Map<Key, Text> = Map(),
}

// The card that gets the next vote, as it was dealt.
pub fn Turn.top_card(self) -> Name? { @waiting.first() }

// A card in the spelling that it's shown and voted in. That's the first of these that it has:
//
// 1. The one that the voter has chosen on it. Only their tab holds that, for one card at a time, so
//    it outlasts the curtain but not a reload.
// 2. The one in which it got a vote that Undo took back. That's saved, so it outlasts a reload.
// 3. The one that it was dealt in.
pub fn Turn.as_shown(self, card: Name, chosen: Name?) -> Name {
  if chosen is some(name) and name.key == card.key { return name }
  Name { key: card.key, spelling: @undone_spellings.get(card.key) else card.spelling }
}

fn new_turn(votes: Votes, voter: Person, couple: Couple, seed: Int) -> Stage {
  :turn(Turn { voter, waiting: deal(votes, voter, couple.pool, seed), is_unseen: true })
}

// Whether it's a turn that has never been uncovered, so that its hand can still be dealt again.
pub fn Session.is_unseen(self) -> Bool { @stage is :turn(turn) and turn.is_unseen }

pub fn Session.mark_seen(edit self) {
  claim not @is_unseen()
  claim if (old @stage) is :turn(turn) {
    identical(self, Session { ..old self, stage: :turn(Turn { ..turn, is_unseen: false }) })
  } else {
    identical(self, old self)
  }

  if edit @stage is :turn(turn) { turn.is_unseen = false }
}

// Adds a name, or changes an earlier vote, and Undo can't take that back. The caller says who is
// voting, so that a tab that has fallen behind can't vote for the wrong person.
pub fn Session.vote_without_undo(edit self, voter: Person, name: Name, vote: Vote) {
  claim identical(@votes.ballot(voter.partner()), (old @votes).ballot(voter.partner()))
  claim if (old self).is_turn_of(voter) { @votes.by(voter, name.key) == vote }
  claim every key: Key {
    key == name.key or @votes.by(voter, key) == (old @votes).by(voter, key)
  }

  claim every key: Key {
    @can_undo(voter, key) == (key != name.key and (old self).can_undo(voter, key))
  }

  if edit @stage is :turn(turn) and turn.voter == voter {
    if turn.top_card() is some(top) and top.key == name.key { turn.judged.push(top) }
    turn.waiting.retain(other => other.key != name.key)
    turn.undoable.retain(other => other.key != name.key)
    @votes.cast(voter, name, vote)
  }
}

// Votes on the card on top, in any of its spellings. Does nothing for any other name.
pub fn Session.vote_with_undo(edit self, voter: Person, name: Name, vote: Vote) {
  claim if (old @stage) is :turn(before)
      and before.voter == voter
      and before.waiting.first() is some(top)
      and top.key == name.key {
    @ballot(voter).get(name.key) == Mark { vote, spelling: name.spelling }
      and @stage is :turn(now)
      and now.undoable.last() == top
  } else {
    identical(self, old self)
  }

  claim every key: Key {
    key == name.key
      or (@ballot(voter).get(key) == (old self).ballot(voter).get(key)
        and @can_undo(voter, key) == (old self).can_undo(voter, key))
  }

  :turn(current) = @stage else return
  card = current.top_card() else return
  if current.voter != voter or card.key != name.key { return }

  // It's the same vote as any other, with its card then kept for Undo.
  @vote_without_undo(voter, name, vote)
  if edit @stage is :turn(turn) { turn.undoable.push(card) }
}

// Whether Undo, pressed often enough, would take back this person's vote on a name.
pub spec fn Session.can_undo(self, person: Person, key: Str) -> Bool {
  @stage is :turn(turn) and turn.voter == person and turn.undoable.any(card => card.key == key)
}

// Takes back the latest vote that was given on a card and still stands. That card goes on top
// again, in the spelling that it was voted in.
pub fn Session.undo_vote(edit self, voter: Person) {
  claim identical(@votes.ballot(voter.partner()), (old @votes).ballot(voter.partner()))
  claim every key: Key {
    @votes.by(voter, key) == (old @votes).by(voter, key)
      or ((old @stage) is :turn(before) and before.undoable.last()?.key == key)
  }

  claim if (old @stage) is :turn(before)
      and before.voter == voter
      and before.undoable.last() is some(card) {
    @votes.by(voter, card.key) is none
      and @stage is :turn(now)
      and now.waiting == [card] + before.waiting
      and if (old self).ballot(voter).get(card.key) is some(mark) {
        now.as_shown(card, none) == Name { key: card.key, spelling: mark.spelling }
      }
  }

  if edit @stage is :turn(turn) and turn.voter == voter {
    name = turn.undoable.pop() else return
    turn.judged.retain(other => other.key != name.key)
    if @votes.ballot(voter).get(name.key) is some(mark) {
      turn.undone_spellings[name.key] = mark.spelling
    }

    @votes.withdraw(voter, name.key)
    turn.waiting.insert(0, name)
  }
}

// A turn can end early. Its remaining names may be dealt again.
pub fn Session.end_turn(edit self, voter: Person, seed: Int) {
  claim if (old self).is_turn_of(voter) {
    follows(@phase(), (old self).phase())
  } else {
    identical(self, old self)
  }

  if not @is_turn_of(voter) { return }
  @stage = if voter == :first { new_turn(@votes, :second, @couple, seed) } else { :together }
}
