// Learns from one person's ballot which traits they lean toward.
import ./traits { Trait, traits_of }
import ./votes { Ballot, Vote }

// Every average starts with this many imaginary votes, so that one real vote doesn't swing it.
const imaginary_votes = 2
const typical_points = 40

// A veto teaches nothing, since it's usually about someone who has the name, and not its sound.
table points_for(vote: Vote) -> Int? {
  :love  => 100
  :maybe => 60
  :no    => 0
  :veto  => none
}

pub data Tally { seen: Size = 0, loved: Size = 0, liked: Size = 0, points: Int = 0 }

fn Tally.add(edit self, vote: Vote, points: Int) {
  @seen += 1
  @points += points
  if vote == :love { @loved += 1 }
  if vote is :love | :maybe { @liked += 1 }
}

pub type Taste { pub readonly overall: Tally, pub readonly tallies: Map<Trait, Tally> }

pub fn Taste.new(ballot: Ballot) -> Taste {
  var overall = Tally {}, tallies = Map<Trait, Tally>()
  for _, mark in ballot {
    points = points_for(mark.vote) else continue
    overall.add(mark.vote, points)
    for trait in traits_of(mark.spelling) {
      tallies.get_or_insert(trait, Tally {}).add(mark.vote, points)
    }
  }

  Taste { overall, tallies }
}

// How many points better than this person's average a name with the trait does. Measuring from
// their own average gives a picky person as much say as an easygoing one.
pub fn Taste.lean(self, trait: Trait) -> Int {
  tally = @tallies.get(trait) else return 0
  average = (@overall.points + imaginary_votes * typical_points) / (@overall.seen + imaginary_votes)
  (tally.points - tally.seen * average) / (tally.seen + imaginary_votes)
}

fn Taste.favors(self, trait: Trait) -> Bool {
  tally = @tallies.get(trait) else return false
  tally.liked >= 2 and @lean(trait) >= 5
}

// Every trait that's been voted on, from the best liked to the least.
pub fn Taste.ranked(self) -> List<Trait> { @tallies.keys().sorted_by(trait => -@lean(trait)) }

// The traits that there's enough evidence to mention, strongest first.
pub fn Taste.leanings(self) -> List<Trait> { @ranked().filter(trait => @favors(trait)) }

pub fn common_ground(one: Taste, other: Taste) -> List<Trait> {
  both = one.leanings().filter(trait => other.favors(trait))
  both.sorted_by(trait => -min(one.lean(trait), other.lean(trait)))
}

// How likely a name is to please both people. The cooler of the two counts double, so a name that
// both would like beats one that splits them.
pub fn promise(spelling: Str, one: Taste, other: Taste) -> Int {
  traits = traits_of(spelling)
  (for_one, for_other) = (traits.sum(t => one.lean(t)), traits.sum(t => other.lean(t)))
  for_one + for_other + min(for_one, for_other)
}
