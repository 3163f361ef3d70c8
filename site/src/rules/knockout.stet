// A knockout is a queue. The two names at its front meet, and the winner goes to the back.
import json { Json }
import ./names { Key }

pub type Knockout { pub readonly entrants: List<Key>, pub readonly winners: List<Key> }
  claim @winners.size < @entrants.size
  // allow(slow-guard): A knockout has eight names at most.
  claim every winner in @winners { @entrants.has(winner) }

pub Knockout is Json

pub fn Knockout.new(take entrants: List<Key>) -> Knockout {
  require not entrants.is_empty()

  Knockout { entrants, winners: [] }
}

pub fn Knockout.bout_count(self) -> Int { @entrants.size - 1 }

// The name at a place in the queue, or none if that's still to be won.
pub fn Knockout.at(self, place: Int) -> Key? {
  @entrants.get(place) else @winners.get(place - @entrants.size)
}

pub fn Knockout.last_place(self) -> Int { 2 * @bout_count() }

// The place that the current bout's winner will take.
pub fn Knockout.next_place(self) -> Int { @entrants.size + @winners.size }

// The two places whose names meet for this one. An entrant's place has none.
pub fn Knockout.feeders(self, place: Int) -> (Int, Int)? {
  bout = place - @entrants.size
  if bout < 0 { none } else { (2 * bout, 2 * bout + 1) }
}

pub fn Knockout.bout(self) -> (Key, Key)? {
  claim (result is none) == (@champion() is not none)

  (try @at(2 * @winners.size), try @at(2 * @winners.size + 1))
}

pub fn Knockout.champion(self) -> Key? {
  claim (result is not none) == (@winners.size == @entrants.size - 1)
  claim if result is some(key) { @entrants.has(key) }

  @at(@last_place())
}

// Does nothing unless the name is in the current bout.
pub fn Knockout.pick(edit self, key: Str) {
  (left, right) = @bout() else return
  if key == left or key == right { @winners.push(key) }
}

pub fn Knockout.undo(edit self) { _ = @winners.pop() }
