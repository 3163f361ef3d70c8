import ./couple { Couple }
import ./names { name_of }

test "a curtain that was lifted for an earlier turn shows nothing, and does nothing" {
  var session = Session(Couple { first: "Sam", second: "Jo", surname: "", pool: :everything }, 1)
  var curtain = Curtain()
  curtain.lift(session.phase())
  expect curtain.scene(session) is none
  session.mark_seen()
  curtain.vote_without_undo(edit session, name_of("Ada"), :love)
  expect curtain.scene(session) is some(:turn(_, ballot, _)) and ballot.keys() == ["Ada"]

  // Another tab plays on, to Jo's turn or to Sam's next, and judges a card there.
  session.end_turn(:first, 1)
  if each(false, true) {
    session.end_turn(:second, 1)
    session.next_round(1)
  }

  session.mark_seen()
  :turn(turn, _, _) = session.scene() else panic("it's somebody's turn")
  session.vote_with_undo(turn.voter, turn.waiting[0], :maybe)

  before = copy session
  curtain.vote_with_undo(edit session, turn.waiting[1], :veto)
  curtain.vote_without_undo(edit session, name_of("Ada"), :veto)
  expect curtain.add_names(edit session, "Hugo, Iris", :love).is_empty()
  curtain.undo_vote(edit session)
  curtain.end_turn(edit session, 1)
  expect session == before and curtain.scene(session) is none
}

test "a reveal that's still covered can't be changed, skipped, or shown by starting the knockout" {
  var session = Session(Couple { first: "Sam", second: "Jo", surname: "", pool: :everything }, 1)
  var curtain = Curtain()
  for _ in Person.all {
    session.mark_seen()
    curtain.lift(session.phase())
    _ = curtain.add_names(edit session, "Ada, Iris", :love)
    curtain.end_turn(edit session, 1)
  }

  before = copy session
  curtain.set_kind(edit session, "Ada", :boy)
  curtain.start_knockout(edit session, :girls)
  curtain.next_round(edit session, 1)
  expect session == before

  curtain.lift(session.phase())
  curtain.start_knockout(edit session, :girls)
  curtain.lower()
  expect curtain.scene(session) is some(:knockout(_, _, _))
  curtain.next_round(edit session, 1)
  expect session.round == 2
}
