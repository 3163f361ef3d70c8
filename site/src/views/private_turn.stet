import icons { Icon }
import widgets/tabs
import ../rules/couple { Couple }
import ../rules/names { Name }
import ../rules/session { Scene }
import ../rules/taste { Taste }
import ../rules/votes { Person }
import ../state
import ./add_names { AddNames }
import ./curtain { TurnCurtain }
import ./deck { Deck }
import ./my_taste { MyTaste }
import ./my_votes { MyVotes }

table Part | label: Str {
  cards    | "Cards"
  add      | "Add names"
  votes    | "My votes"
  taste    | "My taste"
}

pub view PrivateTurn(couple: Couple, voter: Person, scene: Scene?) {
  // These outlast the curtain, which falls whenever someone goes to look a name up in another app.
  var part = Part.cards
  var typed = ""
  var chosen_spelling: Name? = none

  if scene is none { <TurnCurtain couple={couple} voter={voter}/> }

  some(:turn(turn, ballot, marked)) = scene else return

  <main class="screen">
    <header>
      <div>
        <p class="eyebrow">"Round {state.round}"</p>
        <h1 tabindex="-1" autofocus>"{couple.name(voter)}’s turn"</h1>
      </div>
      <button class="ghost" on.click={state.cover()}><Icon name={icons.eye_off}/>"Hide"</button>
    </header>
    <tabs.Tabs
      id="turn"
      aria-label="Your turn"
      items={Part.all}
      selected={@part}
      on.select={@part = value}
    >
      view label(item) { {item.label} }
    </tabs.Tabs>
    <tabs.Panel id="turn">
      match @part {
        :cards => <Deck couple={couple} turn={turn} chosen={edit @chosen_spelling}/>
        :add => <AddNames couple={couple} voter={voter} ballot={ballot} typed={edit @typed}/>
        :votes => <MyVotes ballot={ballot} marked={marked}/>
        :taste => <MyTaste taste={Taste(ballot)}/>
      }
    </tabs.Panel>
  </main>
}
