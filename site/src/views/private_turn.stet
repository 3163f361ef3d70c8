import icons { Icon }
import ../rules/couple { Couple }
import ../rules/session { Turn }
import ../state
import ./deck { Deck }

pub view PrivateTurn(couple: Couple, turn: Turn) {
  <main class="screen">
    <header>
      <div>
        <p class="eyebrow">"Round {state.round}"</p>
        <h1>"{couple.name(turn.voter)}’s turn"</h1>
      </div>
      <button class="ghost" on.click={state.cover()}><Icon name={icons.eye_off}/>"Hide"</button>
    </header>
    <Deck couple={couple} turn={turn}/>
  </main>
}
