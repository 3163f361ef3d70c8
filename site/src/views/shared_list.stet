// The reveal at the end of a round.
import icons { Icon }
import widgets/toasts
import ../rules/contest { Contest }
import ../rules/couple { Couple, Pool }
import ../rules/matches { Match, Reigning, fitting, grouped, reigning }
import ../rules/names { find_starter }
import ../rules/places { max_places }
import ../rules/traits { Trait, in_words }
import ../state
import ./kind_menu { KindMenu }
import ./name_card { FullName }

pub view Reveal(couple: Couple, shared: List<Match>, common_ground: List<Trait>) {
  // Once a card has had the focus they all stay face up, or one that moved would turn over again.
  var is_face_up = false
  live fresh = shared.filter(it => it.is_new)
  live earlier = shared.filter(it => not it.is_new)
  live winners = reigning(shared)

  <main class="screen centered">
    <p class="eyebrow">"Round {state.round} · {couple.first} & {couple.second}"</p>
    if not @winners.is_empty() { <WinnerLines couple={couple} winners={@winners}/> }
    <h1 tabindex="-1" autofocus>
      if @fresh.is_empty() {
        "No new matches this round"
      } else {
        "{@fresh.size.with_noun("new name", "new names")} you both like"
      }
    </h1>
    if @fresh.is_empty() {
      <p class="lede">
        "Keep going. Every vote helps the next round to find what you have in common."
      </p>
    } else {
      <ul class="fresh" class.face-up={@is_face_up} on.focusin={@is_face_up = true}>
        for i, found in @fresh key found.key {
          <li style.--order={min(i, 8)}>
            <div class="back"><Icon name={icons.heart}/></div>
            <div class="paper front">
              <Crown found={found}/>
              <FullName given={found.spelling} surname={couple.surname}/>
              <Details found={found}/>
              <div class="kind">
                <KindMenu found={found}>
                  {found.kind.label}<Icon name={icons.chevron_down}/>
                </KindMenu>
              </div>
            </div>
          </li>
        }
      </ul>
    }
    if not common_ground.is_empty() {
      <p class="lede common-ground">"You both lean toward {in_words(common_ground)}."</p>
    }
    <WhatNext pool={couple.pool} shared={shared}/>
    if not @earlier.is_empty() {
      <ShortList title="Already on your list" shared={@earlier} can_change_kinds/>
    }
    if not shared.is_empty() { <CopyButton couple={couple} shared={shared}/> }
  </main>
}

view WinnerLines(couple: Couple, winners: List<Reigning>) {
  <section class="paper winners" aria-label="Your winners">
    <span class="crown"><Icon name={icons.crown}/></span>
    for winner in winners {
      <p>"{winner.contest.kind.label}: " <b>{couple.full_name(winner.name.spelling)}</b></p>
      if winner.name.other_spelling is some(other) {
        <span class="detail">"or spelled {other}"</span>
      }
    }
  </section>
}

view WhatNext(pool: Pool, shared: List<Match>) {
  live shown = Contest.all.filter(contest => contest.is_shown(pool))
  live counts = @shown.map(contest => (contest, fitting(shared, contest).size))

  <div class="contests">
    for (contest, count) in @counts key contest {
      <div><StartButton contest={contest} name_count={count}/></div>
    }
  </div>
  if @counts.any(it => it.1 > max_places) {
    <small class="muted">
      "A knockout’s places go to its last winner, then names that have never played in a finished one, then the rest. "
      "In each group, those you both love go first."
    </small>
  }
  <button class="large" class.primary={@counts.all(it => it.1 < 2)} on.click={state.next_round()}>
    "Play round {state.round + 1}"
  </button>
}

view StartButton(contest: Contest, name_count: Int) {
  if name_count < 2 {
    <small class="muted hint">
      "There’s a {contest.title.lower_ascii()} once you share two names for a {contest.kind.name} or either."
    </small>
  } else {
    <button class="primary large" on.click={state.start_knockout(contest)}>
      <Icon name={icons.trophy}/>{contest.title}
    </button>
    if name_count > max_places {
      <small class="muted">"{max_places} of its {name_count} names go in."</small>
    }
  }
}

pub view Details(found: Match) {
  if found.other_spelling is some(other) { <span class="detail">"or spelled {other}"</span> }
  if find_starter(found.key) is some(starter) {
    <span class="detail">"{starter.origin} · " <i>{starter.meaning}</i></span>
  }
  if found.is_loved_by_both {
    <span class="loved"><Icon name={icons.heart}/>"You both love it"</span>
  }
}

pub view ShortList(title: Str, shared: List<Match>, can_change_kinds: Bool = false) {
  <section class="short-list">
    <h2>{title}</h2>
    if can_change_kinds {
      <small class="muted">"Choose a name to change who it’s for."</small>
    }
    for group in grouped(shared) {
      <h3 class="eyebrow">{group.kind.heading}</h3>
      <ul>
        for found in group.names key found.key {
          <li>
            if can_change_kinds {
              <KindMenu found={found}><ListedName found={found}/></KindMenu>
            } else {
              <span class="fixed"><ListedName found={found}/></span>
            }
          </li>
        }
      </ul>
    }
  </section>
}

view ListedName(found: Match) {
  <Crown found={found}/>
  {found.spelling}
  if found.other_spelling is some(other) { " or {other}" }
  if found.is_loved_by_both {
    <span class="loved">
      <Icon name={icons.heart} role="img" aria-label="You both love it"/>
    </span>
  }
}

view Crown(found: Match) {
  if found.is_winner() {
    won = found.crowns.map(contest => contest.title.lower_ascii()).join(" and the ")
    <span class="crown"><Icon name={icons.crown} role="img" aria-label="Won the {won}"/></span>
  }
}

pub view CopyButton(couple: Couple, shared: List<Match>) {
  <button class="ghost" on.click={copy_list(copied_text(shared, couple), shared.size)}>
    <Icon name={icons.copy_icon}/>"Copy the shared list"
  </button>
}

fn copied_text(shared: [Match], couple: Couple) -> Text {
  winners = reigning(shared).map(it => "{it.contest.kind.label}: {copied_line(it.name, couple)}")
  var parts: List<List<Text>> = if winners.is_empty() { [] } else { [winners] }
  for group in grouped(shared) {
    parts.push(["{group.kind.heading}"] + group.names.map(it => copied_line(it, couple)))
  }

  parts.map(lines => lines.join("\n")).join("\n\n")
}

fn copied_line(found: Match, couple: Couple) -> Text {
  name = couple.full_name(found.spelling)
  if found.other_spelling is some(other) { "{name} (or spelled {other})" } else { name }
}

action copy_list(text: Text, name_count: Int) {
  skip if running

  if await Clipboard.write(text) {
    toasts.show("Copied {name_count.with_noun("name", "names")}.", kind: :success)
  } else {
    toasts.show("This browser wouldn’t copy the list.", kind: :error)
  }
}
