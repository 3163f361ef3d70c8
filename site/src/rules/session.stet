// The whole game: two private turns, a reveal and its knockouts, round after round.
//
// The votes are private to this file. The page learns about them only through `scene`, by way of
// the curtain in privacy.stet.
import json { Json }
import unicode
import ./contest { Contest, History, Winners }
import ./couple { Couple }
import ./deal { deal }
import ./knockout { Knockout }
import ./matches { Kinds, Match, contenders, fitting, kind_of, matches }
import ./names { Key, Kind, Name }
import ./old_saves { SessionV1 }
import ./taste { Taste, common_ground }
import ./traits { Trait }
import ./votes { Ballot, Mark, Person, Vote, Votes }

pub data Turn {
  voter: Person,
  waiting: List<Name>,
  judged: List<Name> = [],
  // The judged cards that still have the vote given on them, oldest first. A save from before this
  // was kept has none, since any of its votes may have been replaced.
  undoable: List<Name> = [],
  // True until the turn is first uncovered. One from a save that doesn't say may have been seen.
  is_unseen: Bool = false,
  // The spellings of the votes that Undo took back. The cards themselves stay as they were dealt.
  undone_spellings: Map<Key, Text> = Map(),
}

// The card on top, in the spelling that it's first shown in.
pub fn Turn.top(self) -> Name? {
  dealt = try @waiting.first()
  Name { key: dealt.key, spelling: @undone_spellings.get(dealt.key) else dealt.spelling }
}

type Stage = turn(Turn) | together | knockout(Contest, Knockout)

// How far play has got. There's no voter in the reveal or the knockout, which both people watch.
pub data Phase { round: Int, voter: Person? }

// The order of play: the first person, the second, both together, and then the next round.
spec fn follows(later: Phase, earlier: Phase) -> Bool {
  match earlier.voter {
    some(:first) => later.round == earlier.round and later.voter == :second
    some(:second) => later.round == earlier.round and later.voter is none
    none => later.round == earlier.round + 1 and later.voter == :first
  }
}

pub type Session {
  pub readonly couple: Couple,
  pub readonly round: Int,
  votes: Votes,
  stage: Stage,
  revealed: List<Key> = [],  // What was shared at the end of the round before.
  kinds: Kinds = Map(),
  girls: History = History {},
  boys: History = History {},
}
  // No name in a hand is vetoed, and none would be if Undo put it back.
  claim if @stage is :turn(turn) {
    (every name in turn.waiting { @votes.is_open(turn.voter, name.key) })
      and (every name in turn.undoable { @votes.by(turn.voter.partner(), name.key) != :veto })
  }
  claim if @stage is :knockout(contest, knockout) {
    every key in knockout.entrants {
      @votes.is_shared(key) and contest.takes(kind_of(key, @kinds))
    }
  }
  // Votes change only in their owner's turn, so nobody can lift the other's veto.
  claim every method {
    every person: Person {
      (old self).is_turn_of(person) or identical(@votes.ballot(person), (old @votes).ballot(person))
    }
  }
  claim every method except [judge, vote, undo_vote] { identical(@votes, old @votes) }
  // A vote that's out of Undo's reach stays so, and only another from outside the cards changes it.
  claim every method except [vote] {
    every person: Person {
      every key, mark in (old self).ballot(person) {
        (old self).can_undo(person, key)
          or (@ballot(person).get(key) == mark and not @can_undo(person, key))
      }
    }
  }
  // People know their turn by their name, so no step puts a ballot under the name the partner had.
  // A name that's left alone passes, since a save that was edited by hand could have two alike.
  claim every method {
    every person: Person {
      unicode.name_key(@couple.name(person))
          != unicode.name_key((old @couple).name(person.partner()))
        or @couple.name(person) == (old @couple).name(person)
    }
  }
  // Play never skips a phase or goes back to one, and only two steps move it on.
  claim every method {
    @phase() == (old self).phase() or follows(@phase(), (old self).phase())
  }
  claim every method except [end_turn, next_round] { @phase() == (old self).phase() }
  // Each turn begins unseen, and once it's been seen, it stays so.
  claim every method except [mark_seen] {
    @is_unseen()
      == if @phase() == (old self).phase() { (old self).is_unseen() } else { @stage is :turn(_) }
  }
  // A knockout counts only once it's left, since until then its picks can be undone.
  claim every method except [leave_knockout, next_round] {
    @girls == old @girls and @boys == old @boys
  }
  // Nothing but a contest's own knockout changes its winner, or who has played in it.
  claim every method {
    every contest: Contest {
      ((old @stage) is :knockout(playing, _) and playing == contest)
        or @history(contest) == (old self).history(contest)
    }
  }
  // A name is new for the whole of its round, however many knockouts are played.
  claim every method except [next_round] { @revealed == old @revealed }
  // A chosen kind lasts, whatever becomes of the name's votes.
  claim every method except [set_kind] { identical(@kinds, old @kinds) }
  // A knockout comes only after the reveal.
  claim every method {
    if (old @stage) is :turn(_) { @stage is not :knockout(_, _) }
  }

pub Session is Json {
  version = 2
  fn upgrade(take old: SessionV1) -> Session {
    Session {
      couple: old.couple,
      round: old.round,
      votes: old.votes,
      stage: if old.stage is :turn(turn) { :turn(turn) } else { :together },
      revealed: old.revealed,
      girls: old.history(:girls),
      boys: old.history(:boys),
    }
  }
}

pub fn Session.new(take couple: Couple, seed: Int) -> Session {
  claim result.phase() == Phase { round: 1, voter: :first }
  claim result.couple == couple
  claim every person: Person { result.votes.ballot(person).is_empty() }
  claim result.revealed.is_empty()
  claim result.is_unseen()

  stage = new_turn(Votes {}, :first, couple, seed)
  Session { couple, round: 1, votes: Votes {}, stage }
}

fn new_turn(votes: Votes, voter: Person, couple: Couple, seed: Int) -> Stage {
  :turn(Turn { voter, waiting: deal(votes, voter, couple.pool, seed), is_unseen: true })
}

fn Session.is_turn_of(self, person: Person) -> Bool {
  @stage is :turn(turn) and turn.voter == person
}

pub fn Session.phase(self) -> Phase {
  claim result.round == @round
  claim every person: Person { (result.voter == person) == @is_turn_of(person) }

  Phase { round: @round, voter: if @stage is :turn(turn) { turn.voter } else { none } }
}

// This lets other files make claims about a ballot, though their code can't read one.
pub spec fn Session.ballot(self, person: Person) -> Ballot {
  if person == :first { @votes.first } else { @votes.second }
}

// Whether Undo, pressed often enough, would take back this person's vote on a name.
pub spec fn Session.can_undo(self, person: Person, key: Str) -> Bool {
  @stage is :turn(turn) and turn.voter == person and turn.undoable.any(card => card.key == key)
}

// Whether it's a turn that has never been uncovered, so that its hand can still be dealt again.
pub fn Session.is_unseen(self) -> Bool { @stage is :turn(turn) and turn.is_unseen }

pub fn Session.mark_seen(edit self) {
  claim not @is_unseen()
  claim if (old @stage) is :turn(turn) {
    identical(self, Session { ..old self, stage: :turn(Turn { ..turn, is_unseen: false }) })
  } else {
    identical(self, old self)
  }

  if edit @stage is :turn(turn) { turn.is_unseen = false }
}

// Corrects the couple's details. Returns false if the change is refused.
pub fn Session.set_couple(edit self, couple: Couple, seed: Int) -> Bool {
  spec first = unicode.name_key(couple.first)
  spec second = unicode.name_key(couple.second)
  spec are_two_names = couple.first != "" and couple.second != "" and first != second
  spec takes_partners_name =
    first == unicode.name_key(old @couple.second) or second == unicode.name_key(old @couple.first)

  claim result == (are_two_names and not takes_partners_name)
  claim if result {
    identical(self, Session { ..old self, couple, stage: @stage })
  }

  claim if not result { identical(self, old self) }

  // Only a new choice of names to suggest changes a hand, and only one that nobody has seen.
  claim if result
      and couple.pool != old @couple.pool
      and (old @stage) is :turn(before)
      and before.is_unseen {
    @stage is :turn(now) and now.waiting == deal(@votes, before.voter, couple.pool, seed)
  } else {
    identical(@stage, old @stage)
  }

  if couple.problem_replacing(@couple) is not none { return false }
  if couple.pool != @couple.pool and @stage is :turn(turn) and turn.is_unseen {
    @stage = new_turn(@votes, turn.voter, couple, seed)
  }

  @couple = couple
  true
}

// Adds a name, or changes an earlier vote, and Undo can't take that back. The caller says who is
// voting, so that a tab that has fallen behind can't vote for the wrong person.
pub fn Session.vote(edit self, voter: Person, name: Name, vote: Vote) {
  claim identical(@votes.ballot(voter.partner()), (old @votes).ballot(voter.partner()))
  claim if (old self).is_turn_of(voter) { @votes.by(voter, name.key) == vote }
  claim every key: Key {
    key == name.key or @votes.by(voter, key) == (old @votes).by(voter, key)
  }

  claim every key: Key {
    @can_undo(voter, key) == (key != name.key and (old self).can_undo(voter, key))
  }

  if edit @stage is :turn(turn) and turn.voter == voter {
    if turn.waiting.first() is some(top) and top.key == name.key { turn.judged.push(top) }
    turn.waiting.retain(other => other.key != name.key)
    turn.undoable.retain(other => other.key != name.key)
    @votes.cast(voter, name, vote)
  }
}

// Votes on the card on top, in any of its spellings. Does nothing for any other name.
pub fn Session.judge(edit self, voter: Person, name: Name, vote: Vote) {
  claim if (old @stage) is :turn(before)
      and before.voter == voter
      and before.waiting.first() is some(top)
      and top.key == name.key {
    @ballot(voter).get(name.key) == Mark { vote, spelling: name.spelling }
      and @stage is :turn(now)
      and now.undoable.last() == top
  } else {
    identical(self, old self)
  }

  claim every key: Key {
    key == name.key
      or (@ballot(voter).get(key) == (old self).ballot(voter).get(key)
        and @can_undo(voter, key) == (old self).can_undo(voter, key))
  }

  card = @top_card(voter) else return
  if card.key != name.key { return }
  @vote(voter, name, vote)
  if edit @stage is :turn(turn) { turn.undoable.push(card) }
}

fn Session.top_card(self, voter: Person) -> Name? {
  if @stage is :turn(turn) and turn.voter == voter { turn.waiting.first() } else { none }
}

// Takes back the latest vote that was given on a card and still stands. That card goes on top
// again, in the spelling that it was voted in.
pub fn Session.undo_vote(edit self, voter: Person) {
  claim identical(@votes.ballot(voter.partner()), (old @votes).ballot(voter.partner()))
  claim every key: Key {
    @votes.by(voter, key) == (old @votes).by(voter, key)
      or ((old @stage) is :turn(before) and before.undoable.last()?.key == key)
  }

  claim if (old @stage) is :turn(before)
      and before.voter == voter
      and before.undoable.last() is some(card) {
    @votes.by(voter, card.key) is none
      and @stage is :turn(now)
      and now.waiting == [card] + before.waiting
      and if (old self).ballot(voter).get(card.key) is some(mark) {
        now.top() == Name { key: card.key, spelling: mark.spelling }
      }
  }

  if edit @stage is :turn(turn) and turn.voter == voter {
    name = turn.undoable.pop() else return
    turn.judged.retain(other => other.key != name.key)
    if @votes.ballot(voter).get(name.key) is some(mark) {
      turn.undone_spellings[name.key] = mark.spelling
    }

    @votes.withdraw(voter, name.key)
    turn.waiting.insert(0, name)
  }
}

// A turn can end early. Its remaining names may be dealt again.
pub fn Session.end_turn(edit self, voter: Person, seed: Int) {
  claim if (old self).is_turn_of(voter) {
    follows(@phase(), (old self).phase())
  } else {
    identical(self, old self)
  }

  if not @is_turn_of(voter) { return }
  @stage = if voter == :first { new_turn(@votes, :second, @couple, seed) } else { :together }
}

// Does nothing unless the name is on the reveal.
pub fn Session.set_kind(edit self, key: Key, kind: Kind) {
  claim identical(self, Session { ..old self, kinds: @kinds })
  claim every name: Key {
    kind_of(name, @kinds)
      == if name == key and @stage is :together and @votes.is_shared(key) {
        kind
      } else {
        kind_of(name, old @kinds)
      }
  }

  if @stage is :together and @votes.is_shared(key) { @kinds[key] = kind }
}

fn Session.history(self, contest: Contest) -> read History {
  if contest == :girls { @girls } else { @boys }
}

spec fn Session.qualifies(self, contest: Contest, key: Str) -> Bool {
  @votes.is_shared(key) and not @votes.is_vetoed(key) and contest.takes(kind_of(key, @kinds))
}

// The last winner isn't left out, and no other name plays again while one has yet to play.
spec fn Session.is_fair(self, contest: Contest, entrants: [Key]) -> Bool {
  history = @history(contest)
  every left_out: Key {
    if @qualifies(contest, left_out) and not entrants.has(left_out) {
      history.winner != left_out
        and (history.played.has(left_out)
          or every key in entrants { history.winner == key or not history.played.has(key) })
    }
  }
}

// The bracket that a knockout would have now. The other's winner is just another name here.
fn Session.entrants(self, contest: Contest) -> List<Key> {
  claim every key in result { @qualifies(contest, key) }
  claim @is_fair(contest, result)

  history = @history(contest)
  found = matches(@votes, @revealed, @kinds, Winners.only(contest, history.winner))
  eligible = fitting(found, contest)

  // Only this contest's winner is crowned here, and the eligible names are those that qualify.
  prove every it in found { it.is_winner() == it.crowns.has(contest) }
  prove every it in eligible { it.is_winner() == (history.winner == it.key) }
  prove every key: Key {
    eligible.any(it => it.key == key) == @qualifies(contest, key)
  }

  contenders(eligible, history.played)
}

// Playing the other knockout changes none of these four, as the claims on Session say.
pub proof fn a_bracket_ignores_the_other_knockout(one: Session, other: Session, contest: Contest) {
  require identical(one.votes, other.votes), identical(one.kinds, other.kinds)
  require one.revealed == other.revealed, one.history(contest) == other.history(contest)
  claim one.entrants(contest) == other.entrants(contest)
}

pub fn Session.start_knockout(edit self, contest: Contest) {
  claim if (old @stage) is :together and @stage is :knockout(started, knockout) {
    started == contest
      and contest.is_shown(@couple.pool)
      and knockout.entrants == (old self).entrants(contest)
      and @is_fair(contest, knockout.entrants)
  }

  if @stage is not :together or not contest.is_shown(@couple.pool) { return }
  entrants = @entrants(contest)
  if entrants.size >= 2 { @stage = :knockout(contest, Knockout(entrants)) }
}

pub fn Session.pick(edit self, key: Str) {
  if edit @stage is :knockout(_, knockout) { knockout.pick(key) }
}

pub fn Session.undo_pick(edit self) {
  if edit @stage is :knockout(_, knockout) { knockout.undo() }
}

// Returns to the shared list.
pub fn Session.leave_knockout(edit self) {
  claim every contest: Contest { @history(contest) == (old self).history_if_left(contest) }

  if @stage is not :knockout(_, _) { return }
  @girls = @history_if_left(:girls)
  @boys = @history_if_left(:boys)
  @stage = :together
}

fn Session.history_if_left(self, contest: Contest) -> History {
  claim if @stage is :knockout(playing, knockout)
      and playing == contest
      and knockout.champion() is some(winner) {
    result.winner == winner and every key: Key {
      result.played.has(key) == (@history(contest).played.has(key) or knockout.entrants.has(key))
    }
  } else {
    result == @history(contest)
  }

  match @stage {
    :knockout(playing, knockout) if playing == contest => @history(contest).after(knockout)
    else => @history(contest)
  }
}

pub fn Session.next_round(edit self, seed: Int) {
  claim if (old self).phase().voter is none {
    follows(@phase(), (old self).phase())
  } else {
    identical(self, old self)
  }

  claim every contest: Contest { @history(contest) == (old self).history_if_left(contest) }

  // The next round's marks come from the list that both have just seen.
  claim if (old self).phase().voter is none {
    @revealed.all_distinct(key => key)
      and every key: Key { @revealed.has(key) == @votes.is_shared(key) }
  }

  if @stage is :turn(_) { return }
  @leave_knockout()
  @revealed = @votes.shared()
  @round += 1
  @stage = new_turn(@votes, :first, @couple, seed)
}

// On a winner's screen, this is already as it will be back at the reveal.
fn Session.shared(self) -> List<Match> {
  matches(@votes, @revealed, @kinds, Winners { girls: @winner(:girls), boys: @winner(:boys) })
}

fn Session.winner(self, contest: Contest) -> Key? {
  if contest.is_shown(@couple.pool) { @history_if_left(contest).winner } else { none }
}

// The shared list as far as a voter may know it. Going by both ballots would tell them how their
// partner has voted since the reveal.
fn marked_names(revealed: [Key], own: Ballot) -> List<Key> {
  revealed.filter(key => own.get(key)?.vote is some(:love | :maybe))
}

// All that the page may show now. In a turn, the ballot and its marked names are the voter's own.
pub type Scene =
  | turn(Turn, Ballot, marked: List<Key>)
  | together(shared: List<Match>, common_ground: List<Trait>)
  | knockout(Contest, Knockout, List<Match>)

pub fn Session.scene(self) -> Scene {
  // A turn shows its voter's ballot, and nothing is revealed until both turns are over.
  claim match result {
    :turn(turn, ballot, _) =>
      @phase().voter == turn.voter and identical(ballot, @ballot(turn.voter))
    :together(_, _) => @stage is :together
    :knockout(_, _, _) => @stage is :knockout(_, _)
  }

  // Nothing that's offered has been vetoed, and only names that both like are shown as shared.
  claim match result {
    :turn(turn, _, _) => every name in turn.waiting { not @votes.is_vetoed(name.key) }
    :together(found, _) => every key: Key {
      found.any(it => it.key == key) == @votes.is_shared(key)
    }
    :knockout(contest, knockout, found) => (every it in found { @votes.is_shared(it.key) })
      and (every key in knockout.entrants { @qualifies(contest, key) })
  }

  // A name has a crown just when it's that knockout's latest winner, qualifies and isn't hidden.
  claim if result is (:together(found, _) | :knockout(_, _, found)) {
    every it in found {
      it.kind == kind_of(it.key, @kinds) and every contest: Contest {
        it.crowns.has(contest)
          == (@history_if_left(contest).winner == it.key
            and @qualifies(contest, it.key)
            and contest.is_shown(@couple.pool))
      }
    }
  }

  // A name is marked just when it was at the last reveal, and the voter still likes it.
  claim if result is :turn(_, ballot, marked) {
    every key: Key {
      marked.has(key) == (@revealed.has(key) and ballot.get(key)?.vote is some(:love | :maybe))
    }
  }

  // The marks are counted by this list's size, so no name may be in it twice.
  claim if result is :turn(_, _, marked) and @revealed.all_distinct(key => key) {
    marked.all_distinct(key => key)
  }

  // Nobody sees a mark on a name that they turned down, and none is counted that has no row.
  claim if result is :turn(_, ballot, marked) {
    every key in marked { ballot.get(key)?.vote is not (none | some(:no | :veto)) }
  }

  match @stage {
    :turn(turn) => {
      ballot = @votes.ballot(turn.voter)
      :turn(turn, ballot, marked_names(@revealed, ballot))
    }
    :together => :together(@shared(), common_ground(Taste(@votes.first), Taste(@votes.second)))
    :knockout(contest, knockout) => :knockout(contest, knockout, @shared())
  }
}

// The two are in the same turn, and agree on the voter's own votes and on the last reveal, which
// both people saw. The partner's votes may be anything.
spec fn differ_only_in_secrets(one: Session, other: Session, voter: Person) -> Bool {
  one.is_turn_of(voter)
    and identical(one.stage, other.stage)
    and one.revealed == other.revealed
    and identical(one.votes.ballot(voter), other.votes.ballot(voter))
}

pub proof fn a_turn_shows_nothing_of_the_partner(one: Session, other: Session, voter: Person) {
  require differ_only_in_secrets(one, other, voter)
  claim identical(one.scene(), other.scene())
}

// These are only for the proofs below, since a claim can't call a method that edits.
fn after_vote(session: Session, voter: Person, name: Name, vote: Vote) -> Session {
  var after = session
  after.vote(voter, name, vote)
  after
}

fn after_card(session: Session, voter: Person, name: Name, vote: Vote) -> Session {
  var after = session
  after.judge(voter, name, vote)
  after
}

fn after_undo(session: Session, voter: Person) -> Session {
  var after = session
  after.undo_vote(voter)
  after
}

// So adding a name is no way to find out whether the partner has vetoed it, or loves it.
pub proof fn a_vote_uncovers_nothing(
  one: Session,
  other: Session,
  voter: Person,
  name: Name,
  vote: Vote,
) {
  require differ_only_in_secrets(one, other, voter)
  claim differ_only_in_secrets(
    after_vote(one, voter, name, vote),
    after_vote(other, voter, name, vote),
    voter,
  )

  claim differ_only_in_secrets(
    after_card(one, voter, name, vote),
    after_card(other, voter, name, vote),
    voter,
  )
}

// Nor is Undo: the card comes back whatever the partner has said about it.
pub proof fn an_undo_uncovers_nothing(one: Session, other: Session, voter: Person) {
  require differ_only_in_secrets(one, other, voter)
  claim differ_only_in_secrets(after_undo(one, voter), after_undo(other, voter), voter)
}
