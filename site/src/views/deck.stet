// The cards of one turn, and the buttons that judge them.
import icons { Icon }
import ../rules/couple { Couple }
import ../rules/names { Name }
import ../rules/session { Turn }
import ../rules/votes { Vote }
import ../state
import ./keys { Hints }
import ./name_card { NameCard }
import ./swipe { Swipe }

data Departure { name: Name, spellings: List<Text>, vote: Vote, was_swiped: Bool }

table icon_for(vote: Vote) -> icons.Drawing {
  :love  => icons.heart
  :maybe => icons.sprout
  :no    => icons.x
  :veto  => icons.ban
}

// `chosen` is the spelling that the voter last pressed. Turn.as_shown says which spelling wins.
pub view Deck(couple: Couple, turn: Turn, edit chosen: Name?) {
  var leaving: Departure? = none
  live shown: Name? = turn.top_card().map(card => turn.as_shown(card, @chosen))

  // These go by the name as it was dealt, so choosing one doesn't change which are offered.
  live offered = turn.top_card()?.spellings() else []

  fn vote_on_card(vote: Vote, was_swiped: Bool = false) {
    departure = Departure { name: @shown else return, spellings: @offered, vote, was_swiped }
    if state.vote_with_undo(departure.name, vote) {
      end_choice_on(departure.name)
      send_off(departure)
    }
  }

  fn undo() {
    end_choice_on(turn.undoable.last() else return)
    state.undo_vote()
  }

  // Undo has to show a card in its vote's spelling, and an old choice would hide that. So a choice
  // ends when this tab gives the card's vote or takes it back. Another tab may do the other half.
  fn end_choice_on(card: Name) {
    if @chosen?.key == card.key { @chosen = none }
  }

  // The vote is already saved. This only shows its card flying away.
  action send_off(departure: Departure) {
    restart if running

    @leaving = departure
    await sleep(450ms)
    @leaving = none
  }

  <section class="deck" aria-label="Names to judge" tabindex="-1">
    <div class="pile" aria-live="polite">
      if @shown is some(name) {
        if turn.waiting.size > 1 { <div class="paper beneath"></div> }
        <Swipe key={name.key} on.vote={vote_on_card(value, was_swiped: true)}>
          view card(vote) {
            <NameCard
              name={name}
              spellings={@offered}
              surname={couple.surname}
              stamp={vote}
              on.respell={@chosen = value}
            />
          }
        </Swipe>
      } else {
        <Finished couple={couple} turn={turn}/>
      }
      if @leaving is some(Departure { name, spellings, vote, was_swiped }) {
        <div key={name.key} class="leaving leaving-{vote.name}" class.swiped={was_swiped} inert>
          <NameCard name={name} spellings={spellings} surname={couple.surname} stamp={vote}/>
        </div>
      }
    </div>
    <div class="votes">
      for vote in Vote.all.reversed() {
        <button
          class="plain vote-{vote.name}"
          aria-keyshortcuts={vote.name.first_bytes(1)}
          disabled={@shown is none}
          on.click={vote_on_card(vote)}
        >
          <span class="disc"><Icon name={icon_for(vote)}/></span>
          {vote.label}
        </button>
      }
    </div>
    <Progress turn={turn} on.undo={undo()}/>
    <Hints/>
  </section>
}

view Progress(turn: Turn, on.undo) {
  live total = turn.judged.size + turn.waiting.size

  <footer>
    <button
      class="ghost"
      aria-keyshortcuts="u"
      disabled={turn.undoable.is_empty()}
      on.click={on.undo()}
    >
      <Icon name={icons.undo_2}/>"Undo"
    </button>
    <div class="progress">
      <div class="beads">
        for i in 0..@total { <i class.done={i < turn.judged.size}></i> }
      </div>
      <small class="muted">"{turn.judged.size} of {@total} done"</small>
    </div>
    <button class="ghost" disabled={turn.waiting.is_empty()} on.click={state.end_turn()}>
      "End turn"
    </button>
  </footer>
}

view Finished(couple: Couple, turn: Turn) {
  <div class="paper centered finished">
    <h2 tabindex="-1" autofocus>
      if turn.judged.is_empty() {
        "There are no names left to deal"
      } else {
        "That’s all for this turn"
      }
    </h2>
    <p class="lede">"You can still add names of your own, or change a vote."</p>
    <button class="primary large" on.click={state.end_turn()}>
      if turn.voter == :first { "Pass to {couple.second}" } else { "Finish the round" }
    </button>
  </div>
}
