// The shared names in their groups, at the foot of the reveal and of a winner's screen.
import ../rules/matches { Match, grouped }
import ./kind_menu { KindMenu }
import ./match_details { Crown, Heart }

pub view ShortList(title: Str, shared: List<Match>, can_change_kinds: Bool = false) {
  <section class="short-list">
    <h2>{title}</h2>
    if can_change_kinds {
      <small class="muted">"Choose a name to change who it’s for."</small>
    }
    for group in grouped(shared) {
      <h3 class="eyebrow">{group.kind.heading}</h3>
      <ul>
        for found in group.names key found.key {
          <li>
            if can_change_kinds {
              <KindMenu found={found}><ListedName found={found}/></KindMenu>
            } else {
              <span class="fixed"><ListedName found={found}/></span>
            }
          </li>
        }
      </ul>
    }
  </section>
}

view ListedName(found: Match) {
  <Crown found={found}/>
  {found.spelling}
  if found.other_spelling is some(other) { " or {other}" }
  <Heart found={found}/>
}
