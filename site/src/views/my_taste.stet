import ../rules/taste { Taste }
import ../rules/traits { Trait, in_words }

const max_rows = 4

pub view MyTaste(taste: Taste) {
  live ranked = taste.ranked()
  live endings = @ranked.filter(it => it is :ending(_))
  live leanings = taste.leanings()

  <section class="paper stack">
    if @leanings.is_empty() {
      <h2>"No clear pattern yet"</h2>
      <p class="muted">
        "As you vote, the lengths, endings and initials that you like will show here."
      </p>
    } else {
      <h2>"You lean toward {in_words(@leanings)}"</h2>
    }
    if not @ranked.is_empty() {
      <p class="row legend">
        <span class="vote-love">"Love"</span><span class="vote-maybe">"Maybe"</span>
      </p>
      <Bars title="Lengths" taste={taste} traits={@ranked.filter(it => it is :length(_))}/>
      <Bars title="Top endings" taste={taste} traits={@endings}/>
      // The example isn't a name, since any name might have been vetoed.
      if not @endings.is_empty() {
        <small class="muted">"Endings go by sound, not spelling, so a final c counts as -k."</small>
      }
      <Bars title="Top initials" taste={taste} traits={@ranked.filter(it => it is :initial(_))}/>
      <small class="muted">
        "Vetoes aren’t counted, since they’re seldom about how a name sounds."
      </small>
    }
  </section>
}

view Bars(title: Str, taste: Taste, traits: List<Trait>) {
  if traits.is_empty() { return }
  <div>
    <h3 class="eyebrow">{title}</h3>
    <ul>
      for trait in traits[..min(max_rows, traits.size)] key trait.label() {
        tally = taste.tallies.get(trait) else continue
        <li>
          <b>{trait.label()}</b>
          <span class="bar">
            <i class="vote-love" style.width="{100 * tally.loved / tally.seen}%"></i>
            <i
              class="vote-maybe"
              style.width="{100 * (tally.liked - tally.loved) / tally.seen}%"
            ></i>
          </span>
          <small class="muted">"liked {tally.liked} of {tally.seen}"</small>
        </li>
      }
    </ul>
  </div>
}
