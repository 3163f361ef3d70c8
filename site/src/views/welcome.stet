import ../state
import ./couple_form { CoupleForm }

pub view Welcome() {
  <main class="screen welcome">
    <section class="pitch">
      <h1>"Find the name you " <em>"both"</em> " love."</h1>
      <p class="lede">
        "Take turns with one screen, and vote on baby names in secret. "
        "Only the names that you agree on are ever revealed."
      </p>
      <Overlap/>
    </section>
    <section class="paper stack">
      <h2>"Who’s choosing?"</h2>
      if state.is_unreadable {
        <p class="alert warning">
          "The votes saved here couldn’t be read, so this is a fresh start."
        </p>
      }
      <CoupleForm saved={none} button="Start the first round" on.save={state.begin(value)}/>
      <small class="muted">"There’s no account. Your votes stay in this browser."</small>
    </section>
    <ol class="steps">
      <li>
        <b>"Vote in private"</b>
        "Twelve names a turn. Say love, maybe, no or veto, and pass it over."
      </li>
      <li>
        <b>"Reveal together"</b>
        "See what you share. Each round leans toward sounds that you both like."
      </li>
      <li>
        <b>"Hold the knockouts"</b>
        "Your shared names meet two by two, until there’s one for a girl and one for a boy."
      </li>
    </ol>
  </main>
}

view Overlap() {
  <svg
    viewBox="0 0 440 270"
    role="img"
    aria-label="Two circles of names, with Nora where they overlap"
  >
    <circle cx="142" cy="135" r="130" fill="#f6b9a2"/>
    <circle cx="298" cy="135" r="130" fill="#9dd3cc"/>
    <path d="M220 31a130 130 0 0 1 0 208a130 130 0 0 1 0-208" fill="#fde7ab"/>
    for (name, x, y) in [
      ("Hazel", 128, 66), ("Otis", 72, 118), ("Amara", 106, 168), ("Felix", 134, 222),
      ("Wren", 312, 66), ("Mateo", 362, 118), ("Iris", 326, 168), ("Arjun", 314, 222),
    ]
        key name {
      <text x={x} y={y}>{name}</text>
    }
    <text class="shared" x="220" y="140">"Nora"</text>
    <path d="M220 180c-24-15-12-32 0-20c12-12 24 5 0 20" fill="#c22f5a"/>
  </svg>
}
