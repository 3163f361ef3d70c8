// The couple choose two names, one for a girl and one for a boy. Each has knockouts of its own.
import json { Json }
import ./couple { Pool }
import ./knockout { Knockout }
import ./names { Key, Kind }

pub table Contest | title: Str        | kind: Kind {
  girls           | "Girls’ knockout" | :girl
  boys            | "Boys’ knockout"  | :boy
}

pub table Contest.other(self) -> Contest {
  :girls => :boys
  :boys  => :girls
}

pub fn Contest.takes(self, kind: Kind) -> Bool {
  claim result == ((self, kind) is not ((:girls, :boy) | (:boys, :girl)))

  kind == @kind or kind == :either
}

// Once the couple know which name they need, the other contest is hidden.
pub fn Contest.is_shown(self, pool: Pool) -> Bool {
  claim result == ((self, pool) is not ((:girls, :boys) | (:boys, :girls)))

  pool.has(@kind)
}

// What a contest's finished knockouts came to: the last one's winner, and every name that played.
pub data History is Json { winner: Key? = none, played: List<Key> = [] }

// A knockout that has no winner counts for nothing.
pub fn History.after(take self, knockout: Knockout) -> History {
  claim if knockout.champion() is some(winner) {
    result.winner == winner and every key: Key {
      result.played.has(key) == (@played.has(key) or knockout.entrants.has(key))
    }
  } else {
    result == self
  }

  winner = knockout.champion() else return self
  History { winner, played: @played + knockout.entrants.filter(key => not @played.has(key)) }
}

pub data Winners { girls: Key? = none, boys: Key? = none }

pub fn Winners.of(self, contest: Contest) -> Key? {
  if contest == :girls { @girls } else { @boys }
}
