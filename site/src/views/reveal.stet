// The reveal at the end of a round.
import icons { Icon }
import ../rules/contest { Contest }
import ../rules/couple { Couple, Pool }
import ../rules/matches { Match, Reigning, fitting, reigning }
import ../rules/places { max_places }
import ../rules/traits { Trait, in_words }
import ../state
import ./copy_button { CopyButton }
import ./kind_menu { KindMenu }
import ./match_details { Crown, Details, OtherSpelling }
import ./name_card { FullName }
import ./short_list { ShortList }

pub view Reveal(couple: Couple, shared: List<Match>, common_ground: List<Trait>) {
  // Once a card has had the focus they all stay face up, or one that moved would turn over again.
  var is_face_up = false
  live fresh = shared.filter(it => it.is_new)
  live earlier = shared.filter(it => not it.is_new)
  live winners = reigning(shared)

  <main class="screen centered">
    <p class="eyebrow">"Round {state.round} · {couple.first} & {couple.second}"</p>
    if not @winners.is_empty() { <WinnerLines couple={couple} winners={@winners}/> }
    <h1 tabindex="-1" autofocus>
      if @fresh.is_empty() {
        "No new matches this round"
      } else {
        "{@fresh.size.with_noun("new name", "new names")} you both like"
      }
    </h1>
    if @fresh.is_empty() {
      <p class="lede">
        "Keep going. Every vote helps the next round to find what you have in common."
      </p>
    } else {
      <ul class="fresh" class.face-up={@is_face_up} on.focusin={@is_face_up = true}>
        for i, found in @fresh key found.key {
          <li style.--order={min(i, 8)}>
            <div class="back"><Icon name={icons.heart}/></div>
            <div class="paper front">
              <Crown found={found}/>
              <FullName given={found.spelling} surname={couple.surname}/>
              <Details found={found}/>
              <div class="kind">
                <KindMenu found={found}>
                  {found.kind.label}<Icon name={icons.chevron_down}/>
                </KindMenu>
              </div>
            </div>
          </li>
        }
      </ul>
    }
    if not common_ground.is_empty() {
      <p class="lede common-ground">"You both lean toward {in_words(common_ground)}."</p>
    }
    <WhatNext pool={couple.pool} shared={shared}/>
    if not @earlier.is_empty() {
      <ShortList title="Already on your list" shared={@earlier} can_change_kinds/>
    }
    if not shared.is_empty() { <CopyButton couple={couple} shared={shared}/> }
  </main>
}

view WinnerLines(couple: Couple, winners: List<Reigning>) {
  <section class="paper winners" aria-label="Your winners">
    <span class="crown"><Icon name={icons.crown}/></span>
    for winner in winners {
      <p>"{winner.contest.kind.label}: " <b>{couple.full_name(winner.name.spelling)}</b></p>
      <OtherSpelling found={winner.name}/>
    }
  </section>
}

view WhatNext(pool: Pool, shared: List<Match>) {
  live shown = Contest.all.filter(contest => contest.is_shown(pool))
  live counts = @shown.map(contest => (contest, fitting(shared, contest).size))

  <div class="contests">
    for (contest, count) in @counts key contest {
      <div><StartButton contest={contest} name_count={count}/></div>
    }
  </div>
  if @counts.any(it => it.1 > max_places) {
    <small class="muted">
      "A knockout’s places go to its last winner, then names that have never played in a finished one, then the rest. "
      "In each group, those you both love go first."
    </small>
  }
  <button class="large" class.primary={@counts.all(it => it.1 < 2)} on.click={state.next_round()}>
    "Play round {state.round + 1}"
  </button>
}

view StartButton(contest: Contest, name_count: Int) {
  if name_count < 2 {
    <small class="muted hint">
      "There’s a {contest.title.lower_ascii()} once you share two names for a {contest.kind.name} or either."
    </small>
  } else {
    <button class="primary large" on.click={state.start_knockout(contest)}>
      <Icon name={icons.trophy}/>{contest.title}
    </button>
    if name_count > max_places {
      <small class="muted">"{max_places} of its {name_count} names go in."</small>
    }
  }
}
