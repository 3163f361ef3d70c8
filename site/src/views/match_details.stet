// What's shown beside a shared name, at the reveal and in a knockout.
import icons { Icon }
import ../rules/matches { Match }
import ../rules/names { find_starter }

pub view Details(found: Match) {
  <OtherSpelling found={found}/>
  if find_starter(found.key) is some(starter) {
    <span class="detail">"{starter.origin} · " <i>{starter.meaning}</i></span>
  }
  if found.is_loved_by_both {
    <span class="loved"><Icon name={icons.heart}/>"You both love it"</span>
  }
}

pub view OtherSpelling(found: Match) {
  if found.other_spelling is some(other) { <span class="detail">"or spelled {other}"</span> }
}

pub view Heart(found: Match) {
  if found.is_loved_by_both {
    <span class="loved">
      <Icon name={icons.heart} role="img" aria-label="You both love it"/>
    </span>
  }
}

pub view Crown(found: Match) {
  if found.is_winner() {
    won = found.crowns.map(contest => contest.title.lower_ascii()).join(" and the ")
    <span class="crown"><Icon name={icons.crown} role="img" aria-label="Won the {won}"/></span>
  }
}
