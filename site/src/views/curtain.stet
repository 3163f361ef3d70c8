// The screens that show while the device changes hands. They have no baby names or votes on them.
import ../rules/couple { Couple }
import ../rules/votes { Person }
import ../state

pub view TurnCurtain(couple: Couple, voter: Person) {
  <main class="screen centered">
    <CribMobile/>
    <p class="eyebrow">"Round {state.round}"</p>
    <h1 tabindex="-1" autofocus>"Over to {couple.name(voter)}"</h1>
    <p class="lede">"No peeking, {couple.name(voter.partner())}. These votes are secret."</p>
    <button class="primary large" on.click={state.uncover(voter)}>
      "I’m {couple.name(voter)}"
    </button>
  </main>
}

pub view RevealCurtain(couple: Couple) {
  <main class="screen centered">
    <CribMobile/>
    <p class="eyebrow">"Round {state.round}"</p>
    <h1 tabindex="-1" autofocus>"The votes are in"</h1>
    <p class="lede">"Call {couple.first} back, and look at this part together."</p>
    <button class="primary large" on.click={state.uncover(none)}>"We’re both here"</button>
  </main>
}

data Toy { key x: Int, drop: Int, color: Literal, outline: Literal }

const toys = [
  Toy {
    x: 40,
    drop: 70,
    color: "#e58568",
    outline: "M0 0l8 17l18 2l-13 13l3 18l-16-9l-16 9l3-18l-13-13l18-2z",
  },
  Toy { x: 115, drop: 118, color: "#f4c75d", outline: "M0 0a28 28 0 1 0 26 40a25 25 0 0 1-26-40z" },
  Toy { x: 195, drop: 48, color: "#d9668a", outline: "M0 38c-46-28-22-58 0-37c22-21 46 9 0 37z" },
  Toy {
    x: 270,
    drop: 100,
    color: "#6fbdb6",
    outline: "M-22 40a12 12 0 0 1 3-24a19 19 0 0 1 38 0a12 12 0 0 1 3 24z",
  },
]

view CribMobile() {
  <svg viewBox="-10 0 330 245" aria-hidden="true">
    <path class="string" d="M155 0v22M40 60L155 22L270 60"/>
    for toy in toys {
      <g transform="translate({toy.x} 60)">
        <g class="swinging" style.animation-duration="{1500 + toy.drop * 12}ms">
          <line class="string" y2={toy.drop}/>
          <path
            class="toy"
            d={toy.outline}
            fill={toy.color}
            stroke={toy.color}
            transform="translate(0 {toy.drop})"
          />
        </g>
      </g>
    }
    <rect x="28" y="56" width="254" height="8" rx="4" fill="#c9a27c"/>
    <circle cx="155" cy="22" r="6" fill="#c9a27c"/>
  </svg>
}
