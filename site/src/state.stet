// The saved session, and who is looking at it.
import json { Json }
import storage
import ./rules/couple { Couple }
import ./rules/session { Scene, Session }
import ./rules/votes { Person }

data Saved is Json { session: Session? = none }

live saved = storage.slot("names-we-both-like", Saved {})

pub live is_unreadable = @saved.is_unreadable
pub live couple: Couple? = @saved.value.session?.couple
pub live round = @saved.value.session?.round else 0
pub live scene: Scene? = @saved.value.session?.scene()
pub live voter: Person? = if @scene is some(:turn(turn, _)) { turn.voter } else { none }

fn new_seed() -> Int { Random.below(1_000_000_000) }

pub fn begin(chosen: Couple) { @saved.set(Saved { session: Session(chosen, new_seed()) }) }
