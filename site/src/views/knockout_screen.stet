// A knockout, which the two play side by side.
import icons { Icon }
import ../rules/contest { Contest }
import ../rules/couple { Couple }
import ../rules/knockout { Knockout }
import ../rules/matches { Match, awaits_winner, match_for }
import ../state
import ./bracket { Bracket }
import ./copy_button { CopyButton }
import ./match_details { Details }
import ./name_card { FullName }
import ./short_list { ShortList }

table title_for(bouts_left: Int) -> Str {
  1     => "The final"
  2..=3 => "Semifinal"
  else  => "Quarterfinal"
}

pub view KnockoutScreen(couple: Couple, contest: Contest, knockout: Knockout, shared: List<Match>) {
  var coins_choice: Text? = none
  live played = knockout.winners.size
  live is_over = knockout.champion() is not none

  fn choose(winner: Match, by_coin: Bool = false) {
    if state.pick(winner.key) {
      @coins_choice = if by_coin { winner.spelling } else { none }
    }
  }

  fn undo() {
    @coins_choice = none
    state.undo_pick()
  }

  <main class="screen centered">
    <p class="contest">{contest.title}</p>
    if knockout.bout() is some((left, right)) {
      pair = [match_for(left, shared), match_for(right, shared)]
      <p class="eyebrow">
        "{title_for(knockout.bout_count() - @played)} · {@played + 1} of {knockout.bout_count()}"
      </p>
      <h1 tabindex="-1" autofocus>"Say both aloud. Which stays?"</h1>
      <div class="bout" tabindex="-1">
        for found in pair key (@played, found.key) {
          <button class="plain paper" aria-label="Keep {found.spelling}" on.click={choose(found)}>
            <FullName given={found.spelling} surname={couple.surname}/>
            <Details found={found}/>
          </button>
        }
        <span class="or" aria-hidden="true">"or"</span>
      </div>
      <button on.click={choose(pair[Random.below(2)], by_coin: true)}>
        <Icon name={icons.coins}/>"Can’t agree? Toss a coin"
      </button>
    } else if knockout.champion() is some(key) {
      <Winner
        couple={couple}
        winner={match_for(key, shared)}
        is_other_waiting={awaits_winner(shared, contest.other(), couple.pool)}
      />
    }
    <p class="muted" role="status">
      if @coins_choice is some(name) { "The coin chose {name}." }
    </p>
    <Bracket knockout={knockout} shared={shared}/>
    <div class="actions">
      <button class="ghost" disabled={@played == 0} on.click={undo()}>
        <Icon name={icons.undo_2}/>"Undo"
      </button>
      if not @is_over {
        <BackButton class="ghost"/>
        <button class="ghost" on.click={state.next_round()}>
          "Skip to round {state.round + 1}"
        </button>
      }
    </div>
    if @is_over {
      <ShortList title="All the names you share" shared={shared}/>
      <CopyButton couple={couple} shared={shared}/>
    }
  </main>
}

view Winner(couple: Couple, winner: Match, is_other_waiting: Bool) {
  <div class="confetti" aria-hidden="true">
    for i in 0..48 {
      <i
        style.left="{i * 37 % 100}%"
        style.animation-delay="{i * 53 % 1200}ms"
        style.animation-duration="{2200 + i * 271 % 1500}ms"
      ></i>
    }
  </div>
  <section class="paper announcement">
    <Icon name={icons.crown}/>
    <p class="eyebrow">"{couple.first} & {couple.second}’s favorite"</p>
    <h1 tabindex="-1" autofocus><FullName given={winner.spelling} surname={couple.surname}/></h1>
    <Details found={winner}/>
    <p class="try-it">
      <span>"“{winner.spelling}, dinner’s ready!”"</span>
      <span>"“Please welcome {couple.full_name(winner.spelling)}.”"</span>
    </p>
  </section>
  <p class="lede">"Live with it for a day, or see if another round can beat it."</p>
  <div class="actions">
    <BackButton class="large" class.primary={is_other_waiting}/>
    <button class="large" class.primary={not is_other_waiting} on.click={state.next_round()}>
      "Play round {state.round + 1}"
    </button>
  </div>
}

view BackButton(...button) {
  <button on.click={state.leave_knockout()} ...><Icon name={icons.list}/>"Back to the list"</button>
}
