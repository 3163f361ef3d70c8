import ../rules/knockout { Knockout }
import ../rules/matches { Match, match_for }

pub view Bracket(knockout: Knockout, shared: List<Match>) {
  <figure class="bracket" aria-label="The knockout so far">
    <Branch knockout={knockout} shared={shared} place={knockout.last_place()} has_lost={false}/>
  </figure>
}

// Draws a place in the bracket, with the bouts that lead to it on its left.
view Branch(knockout: Knockout, shared: List<Match>, place: Int, has_lost: Bool) {
  live holder = knockout.at(place)

  <div class="branch">
    if knockout.feeders(place) is some((upper, lower)) {
      <div class="feeders" class.playing={place == knockout.next_place()}>
        for feeder in [upper, lower] {
          <Branch
            knockout={knockout}
            shared={shared}
            place={feeder}
            has_lost={@holder is not none and @holder != knockout.at(feeder)}
          />
        }
      </div>
    }
    if @holder is some(key) {
      <span class="place" class.lost={has_lost} class.champion={knockout.champion() == key}>
        {match_for(key, shared).spelling}
      </span>
    } else {
      <span class="place open">"?"</span>
    }
  </div>
}
