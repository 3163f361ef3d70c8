// What each person has said about each name, and which names that leaves them sharing.
import json { Json }
import ./names { Key, Name }

pub type Person = first | second

pub table Person.partner(self) -> Person {
  :first  => :second
  :second => :first
}

pub table Vote | label: Str {
  love         | "Love"
  maybe        | "Maybe"
  no           | "No"
  veto         | "Veto"
}

// A vote covers every spelling of a name, and remembers the one that the voter chose.
pub data Mark { vote: Vote, spelling: Text }

// All of one person's votes.
pub type Ballot = Map<Key, Mark>

pub data Votes is Json { first: Ballot = Map(), second: Ballot = Map() }

pub fn Votes.ballot(self, person: Person) -> read Ballot {
  if person == :first { @first } else { @second }
}

pub fn Votes.by(self, person: Person, key: Str) -> Vote? { @ballot(person).get(key)?.vote }

pub fn Votes.likes(self, person: Person, key: Str) -> Bool {
  @by(person, key) is some(:love | :maybe)
}

pub fn Votes.is_shared(self, key: Str) -> Bool { @likes(:first, key) and @likes(:second, key) }

pub fn Votes.is_loved_by_both(self, key: Str) -> Bool {
  @by(:first, key) == :love and @by(:second, key) == :love
}

pub fn Votes.is_vetoed(self, key: Str) -> Bool {
  claim result == any person: Person { @by(person, key) == :veto }

  @by(:first, key) == :veto or @by(:second, key) == :veto
}

// Whether a name can still be put to this person.
pub fn Votes.is_open(self, person: Person, key: Str) -> Bool {
  @by(person, key) is none and not @is_vetoed(key)
}

pub fn Votes.shared(self) -> List<Key> {
  claim every key: Key {
    result.has(key)
      == (@first.get(key)?.vote is some(:love | :maybe)
        and @second.get(key)?.vote is some(:love | :maybe))
  }

  claim result.all_distinct(key => key)

  @first.keys().filter(key => @is_shared(key))
}

// Only writes on the ballot. Whether a vote can be undone is up to the session.
pub fn Votes.cast(edit self, voter: Person, name: Name, vote: Vote) {
  claim @by(voter, name.key) == vote
  claim every key: Key {
    key == name.key or @by(voter, key) == (old self).by(voter, key)
  }

  claim identical(@ballot(voter.partner()), (old self).ballot(voter.partner()))

  // A ballot is in the order that its names were first voted on.
  claim @ballot(voter).keys()
    == if (old self).by(voter, name.key) is none {
      (old self).ballot(voter).keys() + [name.key]
    } else {
      (old self).ballot(voter).keys()
    }

  edit ballot = if voter == :first { @first } else { @second }
  ballot[name.key] = Mark { vote, spelling: name.spelling }
}

pub fn Votes.withdraw(edit self, voter: Person, key: Str) {
  claim @by(voter, key) is none
  claim every other: Key {
    other == key or @by(voter, other) == (old self).by(voter, other)
  }

  claim identical(@ballot(voter.partner()), (old self).ballot(voter.partner()))
  claim @ballot(voter).keys() == (old self).ballot(voter).keys().filter(other => other != key)

  edit ballot = if voter == :first { @first } else { @second }
  ballot.retain((other, _) => other != key)
}
