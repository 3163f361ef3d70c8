import ./couple { Pool }
import ./names { name_of }
import ./samples { ballot_of }

fn start() -> Session {
  Session(Couple { first: "Sam", second: "Jo", surname: "Reed", pool: :everything }, 1)
}

// Plays a round in which each person may vote on Ada, and returns what's then shared.
fn Session.round_on_ada(edit self, first: Vote?, second: Vote?) -> List<Key> {
  @next_round(1)
  for (voter, choice) in [(Person.first, first), (Person.second, second)] {
    if choice is some(vote) { @vote_without_undo(voter, name_of("Ada"), vote) }
    @end_turn(voter, 1)
  }

  :together(found, _) = @scene() else panic("a round ends together")
  found.map(it => it.key)
}

test "a veto holds against the partner's love, until the vetoer relents" {
  var session = start()
  expect session.round_on_ada(:love, :maybe) == ["Ada"]
  expect session.round_on_ada(none, :veto).is_empty()
  expect session.round_on_ada(:love, none).is_empty()
  expect session.round_on_ada(none, :maybe) == ["Ada"]
}

test "vetoing a name that's further down the hand takes it out" {
  var session = start()
  :turn(before, _, _) = session.scene() else panic("a session starts with a turn")
  session.vote_without_undo(:first, before.waiting[11], :veto)
  expect session.scene() is :turn(after, _, _)
    and after.waiting == before.waiting[..11]
    and after.judged.is_empty()
}

test "nobody can act out of turn" {
  var session = start()
  session.vote_without_undo(:second, name_of("Ada"), :love)
  session.end_turn(:second, 1)
  session.start_knockout(:girls)
  session.next_round(2)
  expect session == start()
}

table Typed | spelling: Str | key: Str {
  ada       | "Ada"         | "Ada"
  sarah     | "Sarah"       | "Sarah"
  sara      | "Sara"        | "Sarah"
  marigold  | "Marigold"    | "~marigold"
}

type Step = judge(Vote) | add(Typed, Vote) | undo | move_on | pick

test "any play agrees with a plain record of the votes, and survives saving" (steps: List<Step>) {
  set_time_limit(120s)
  var session = start(), round = 1, voter: Person? = :first
  var record = Map<(Person, Key), Vote>(), judged = List<Key>()
  for seed, step in steps {
    match (step, voter) {
      (:judge(vote), some(person)) => {
        :turn(turn, _, _) = session.scene() else panic("it's somebody's turn")
        card = turn.top_card() else continue
        session.vote_with_undo(person, card, vote)
        record[(person, card.key)] = vote
        judged.push(card.key)
      }
      (:add(typed, vote), some(person)) => {
        judged.retain(key => key != typed.key)
        session.vote_without_undo(person, name_of(typed.spelling), vote)
        record[(person, typed.key)] = vote
      }
      (:undo, some(person)) => {
        session.undo_vote(person)
        if judged.pop() is some(key) { _ = record.swap_remove((person, key)) }
      }
      (:move_on, some(person)) => {
        session.end_turn(person, seed)
        voter = if person == :first { :second } else { none }
        judged.clear()
      }
      (:move_on, none) => {
        session.next_round(seed)
        round += 1
        voter = :first
      }
      (:undo, none) => session.undo_pick()
      (:judge(_), none) => session.leave_knockout()
      else => {
        session.start_knockout(:girls)
        if session.scene() is :knockout(_, knockout, _) and knockout.bout() is some((left, _)) {
          session.pick(left)
        }
      }
    }

    expect session.phase() == Phase { round, voter }
    expect_agreement(session.scene(), voter, record)
  }

  expect json.try_decode<Session>(json.encode(session)) == session
}

fn expect_agreement(scene: Scene, voter: Person?, record: Map<(Person, Key), Vote>) {
  match scene {
    :turn(turn, ballot, _) => {
      expect turn.voter == voter
      expect ballot.size == record.keys().count(it => it.0 == voter)
      for key, mark in ballot { expect record.get((turn.voter, key)) == mark.vote }
      for name in turn.waiting {
        expect name_of(name.spelling).key == name.key
        expect not record.any((it, vote) => it.1 == name.key and (vote == :veto or it.0 == voter))
      }
    }
    :together(found, _) | :knockout(_, _, found) => {
      liked = record.keys().filter(it => record.get(it) is some(:love | :maybe)).map(it => it.1)
      twice = Set.of(liked.filter(key => liked.count(other => other == key) == 2))
      expect voter is none and found.size == twice.size and found.all(it => twice.has(it.key))
    }
  }
}

test "a save isn't read if it has a vetoed name in a hand or a knockout" {
  stage = each(
    `{"turn": {"voter": "first", "waiting": [{"key": "Iris", "spelling": "Iris"}]}}`,
    `{"knockout": ["boys", {"entrants": ["Wren", "Hugo"], "winners": []}]}`,
  )

  has_vetoes = each(false, true)
  votes = Votes {
    first: ballot_of(love: "Wren Hugo"),
    second: ballot_of(love: "Wren Hugo", veto: if has_vetoes { "Hugo Iris" } else { "" }),
  }

  saved = `{"couple": `
    + json.encode(start().couple)
    + `, "round": 1, "votes": `
    + json.encode(votes)
    + `, "stage": `
    + stage
    + `}`
  expect (json.try_decode<Session>(saved) is none) == has_vetoes
}

// A vote from elsewhere is on one of the first few names that were dealt, so it often meets a card.
type Dealt = Int where 0 <= it < 5
type TurnStep = on_card(Vote) | elsewhere(Dealt, Vote) | undo | reload

test "Undo takes back the latest card whose own vote still stands, and nothing else" (
  steps: List<TurnStep>,
) {
  set_time_limit(120s)
  var session = start()
  :turn(dealt, _, _) = session.scene() else panic("a session starts with a turn")

  // The votes that stand, oldest first, and whether each was given on a card.
  var standing = List<(Name, Vote, Bool)>()
  var hand = copy dealt.waiting, done = 0
  for step in steps {
    match step {
      :on_card(vote) => if not hand.is_empty() {
        card = hand.remove(0)
        session.vote_with_undo(:first, card, vote)
        standing.push((card, vote, true))
        done += 1
      }
      :elsewhere(at, vote) => {
        name = dealt.waiting[at]
        session.vote_without_undo(:first, name, vote)
        if hand.first() == name { done += 1 }
        hand.retain(it => it != name)
        standing.retain(it => it.0 != name)
        standing.push((name, vote, false))
      }
      :undo => {
        session.undo_vote(:first)
        if standing.find_last_where(it => it.2) is some(at) {
          hand.insert(0, standing.remove(at).0)
          done -= 1
        }
      }
      :reload => session = json.decode<Session>(json.encode(session))
    }

    :turn(turn, ballot, _) = session.scene() else panic("the turn hasn't ended")
    expect ballot.size == standing.size
    for (name, vote, _) in standing { expect ballot.get(name.key)?.vote == vote }
    expect turn.waiting == hand and turn.judged.size == done
  }
}

type Changes = List<(Typed, Vote)> where it.size <= 6
type Turns = List<(Changes, Changes)> where 2 <= it.size <= 5

test "the marks are the last reveal's names, less those that the voter has turned down" (
  rounds: Turns,
) {
  set_time_limit(120s)
  var session = start(), last_reveal = List<Key>(), record = Map<(Person, Key), Vote>()
  for (sams, jos) in rounds {
    for (voter, changes) in [(Person.first, sams), (Person.second, jos)] {
      for (typed, vote) in changes {
        session.vote_without_undo(voter, name_of(typed.spelling), vote)
        record[(voter, typed.key)] = vote
        due = last_reveal.filter(key => record.get((voter, key)) is not some(:no | :veto))
        :turn(_, _, marked) = session.scene() else panic("the turn hasn't ended")
        expect marked.size == due.size and due.all(key => marked.has(key))
      }

      session.end_turn(voter, 1)
    }

    :together(found, _) = session.scene() else panic("a round ends together")
    last_reveal = found.map(it => it.key)
    session.next_round(1)
    session = json.decode<Session>(json.encode(session))
  }
}

// These are voted on in alphabetical order, and each knockout begins with twelve of them.
const field = [
  ("Ada", Kind.girl), ("Alex", Kind.either), ("Eden", Kind.either), ("Eve", Kind.girl),
  ("Hugo", Kind.boy), ("Ida", Kind.girl), ("Kai", Kind.either), ("Kit", Kind.either),
  ("Leo", Kind.boy), ("Marigold", Kind.either), ("Otto", Kind.boy), ("Quinn", Kind.either),
  ("Rory", Kind.either), ("Sage", Kind.either), ("Wren", Kind.either),
]

type InField = Int where 0 <= it < field.size
type Ending = won_from_left | won_from_right | left_before_the_final | final_undone

// The couple change some kinds and the setting, and then try to play a knockout.
data Play { kinds: List<(InField, Kind)>, pool: Pool, contest: Contest, ending: Ending }
  where kinds.size <= 3

data Round { changes: List<(Person, InField, Vote)>, plays: List<Play> }
  where changes.size <= 4 and plays.size <= 4

type Rounds = List<Round> where 2 <= it.size <= 5

// Fills the places a group at a time.
fn due_a_place(shared: [Match], last_winner: Key?, have_played: [Key]) -> List<Key> {
  var due = shared.filter(it => it.key == last_winner)
  others = shared.filter(it => it.key != last_winner)
  for has_played in [false, true] {
    group = others.filter(it => have_played.has(it.key) == has_played)
    due += group.filter(it => it.is_loved_by_both) + group.filter(it => not it.is_loved_by_both)
  }

  due.truncate(8)
  due.map(it => it.key)
}

// The kinds, winners and places, kept plainly.
type Model {
  kinds: Map<Key, Kind>,
  pool: Pool = :everything,
  last_winners: Map<Contest, Key> = Map(),
  have_played: Map<Contest, List<Key>> = Map(),
}

fn Model.fits(self, key: Str, contest: Contest) -> Bool {
  @kinds.get(key) != if contest == :girls { Kind.boy } else { Kind.girl }
}

fn Model.offers(self, contest: Contest) -> Bool {
  @pool == :everything or @pool.name == contest.name
}

// The names that are due a place, from the top of the list, which gets any byes.
fn Model.bracket(self, shared: [Match], contest: Contest) -> List<Key> {
  winner = @last_winners.get(contest)
  in_order = shared
    .filter(it => @fits(it.key, contest))
    .sorted_by(it => (it.key != winner, not it.is_new, not it.is_loved_by_both, it.spelling[..]))

  due = due_a_place(in_order, winner, @have_played.get(contest) else [])
  in_order.map(it => it.key).filter(key => due.has(key))
}

fn Model.checked_reveal(self, session: Session) -> List<Match> {
  :together(shared, _) = session.scene() else panic("they're at the reveal")
  for it in shared {
    expect @kinds.get(it.key) == it.kind
    expect it.crowns == Contest.all.filter(
      contest => @last_winners.get(contest) == it.key
        and @fits(it.key, contest)
        and @offers(contest)
    )
  }

  shared
}

// Returns the winner, if the knockout is left with one.
fn Session.play_to(edit self, ending: Ending) -> Key? {
  var winner: Key? = none
  while @scene() is :knockout(_, knockout, _) and knockout.bout() is some((left, right)) {
    is_final = knockout.winners.size == knockout.entrants.size - 2
    if is_final and ending == :left_before_the_final { return none }
    picked = if ending == :won_from_left { left } else { right }
    @pick(picked)
    winner = picked
  }

  if ending != :final_undone { return winner }
  @undo_pick()
  none
}

test "over any rounds, each knockout has the names that are due a place, and its own winner" (
  rounds: Rounds,
) {
  set_time_limit(120s)
  var session = start(), model = Model { kinds: Map.of(field, it => (name_of(it.0).key, it.1)) }
  for index, round in rounds {
    for voter in Person.all {
      if index == 0 {
        for (name, _) in field { session.vote_without_undo(voter, name_of(name), :love) }
      }

      for (person, at, vote) in round.changes {
        if person == voter { session.vote_without_undo(voter, name_of(field[at].0), vote) }
      }

      session.end_turn(voter, 1)
    }

    _ = model.checked_reveal(session)
    for play in round.plays {
      session.leave_knockout()
      for (at, kind) in play.kinds {
        key = name_of(field[at].0).key
        if model.checked_reveal(session).any(it => it.key == key) { model.kinds[key] = kind }
        session.set_kind(key, kind)
      }

      expect session.set_couple(Couple { ..session.couple, pool: play.pool }, 1)
      model.pool = play.pool
      due = model.bracket(model.checked_reveal(session), play.contest)
      session.start_knockout(play.contest)
      if due.size < 2 or not model.offers(play.contest) {
        expect session.scene() is :together(_, _)
        continue
      }

      expect session.scene() is :knockout(contest, knockout, _)
        and contest == play.contest
        and knockout.entrants.reversed() == due
      if session.play_to(play.ending) is some(winner) {
        model.last_winners[play.contest] = winner
        model.have_played.get_or_insert(play.contest, []) += due
      }
    }

    session.next_round(1)
    session = json.decode<Session>(json.encode(session))
  }
}
