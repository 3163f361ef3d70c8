// The cards of one turn, and the buttons that judge them.
import icons { Icon }
import ../rules/couple { Couple }
import ../rules/names { Name }
import ../rules/session { Turn }
import ../rules/votes { Vote }
import ../state
import ./name_card { NameCard }

table icon_for(vote: Vote) -> icons.Drawing {
  :love  => icons.heart
  :maybe => icons.sprout
  :no    => icons.x
  :veto  => icons.ban
}

pub view Deck(couple: Couple, turn: Turn) {
  var respelled: Name? = none
  var leaving: (Name, Vote)? = none

  live top: Name? = turn.waiting.first().map(dealt => match @respelled {
    some(name) if name.key == dealt.key => name
    else => dealt
  })

  fn judge(vote: Vote) {
    name = copy (@top else return)
    if state.judge(turn.voter, name, vote) { send_off(name, vote) }
  }

  // The vote is already saved. This only shows its card flying away.
  action send_off(name: Name, vote: Vote) {
    restart if running

    @leaving = (name, vote)
    await sleep(450ms)
    @leaving = none
  }

  <section class="deck" aria-label="Names to judge" tabindex="-1">
    <div class="pile" aria-live="polite">
      if @top is some(name) {
        if turn.waiting.size > 1 { <div class="paper beneath"></div> }
        <NameCard
          key={name.key}
          name={name}
          surname={couple.surname}
          on.respell={@respelled = value}
        />
      } else {
        <Finished couple={couple} turn={turn}/>
      }
      if @leaving is some((name, vote)) {
        <div key={name.key} class="leaving leaving-{vote.name}" inert>
          <NameCard name={name} surname={couple.surname} stamp={vote}/>
        </div>
      }
    </div>
    <div class="votes">
      for vote in Vote.all.reversed() {
        <button class="plain vote-{vote.name}" disabled={@top is none} on.click={judge(vote)}>
          <span class="disc"><Icon name={icon_for(vote)}/></span>
          {vote.label}
        </button>
      }
    </div>
    <Progress turn={turn}/>
  </section>
}

view Progress(turn: Turn) {
  live total = turn.judged.size + turn.waiting.size

  <footer>
    <button class="ghost" disabled={turn.judged.is_empty()} on.click={state.undo_vote(turn.voter)}>
      <Icon name={icons.undo_2}/>"Undo"
    </button>
    <div class="progress">
      <div class="beads">
        for i in 0..@total { <i class.done={i < turn.judged.size}></i> }
      </div>
      <small class="muted">"{turn.judged.size} of {@total} done"</small>
    </div>
    <button class="ghost" disabled={turn.waiting.is_empty()} on.click={state.end_turn(turn.voter)}>
      "End turn"
    </button>
  </footer>
}

view Finished(couple: Couple, turn: Turn) {
  <div class="paper centered finished">
    <h2 tabindex="-1" autofocus>
      if turn.judged.is_empty() {
        "There are no names left to deal"
      } else {
        "That’s all for this turn"
      }
    </h2>
    <p class="lede">"You can still add names of your own, or change a vote."</p>
    <button class="primary large" on.click={state.end_turn(turn.voter)}>
      if turn.voter == :first { "Pass to {couple.second}" } else { "Finish the round" }
    </button>
  </div>
}
