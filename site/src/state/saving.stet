// The session in the browser's storage. The views are given no more of it than the values here.
part of state

data Saved { session: Session? = none }
Saved is Json { is_saved = true }

const slot_key = "names-we-both-like"

live saved = storage.slot(slot_key, Saved {}, shows_notice: false, on.outside_change: cover())

pub live is_unreadable = @saved.is_unreadable
pub live is_unsaved = @saved.has_failed
pub live couple: Couple? = @saved.value.session?.couple
pub live round = @saved.value.session?.round else 0
pub live voter: Person? = @saved.value.session?.phase().voter

// A press is about what was on the screen. If this tab has missed another's save, as a frozen one
// can, the press changes nothing and gives none. The tab then catches up, with its curtain down.
fn change<R: Owned>(make_change: pure fn(edit Session) -> R) -> ignorable R? {
  shown = copy @saved.value.session
  @saved.change(it => if edit it.session is some(newest) and newest == shown {
    some(make_change(edit newest))
  } else {
    none
  })
}

pub fn erase() {
  @saved.set(Saved {})

  // Storage that takes no more saves still lets one be removed. The slot has to try again after
  // that, or it would take the removal for another tab's save, and never write over it.
  if @saved.has_failed {
    _ = Storage.set(:local, slot_key, none)
    @saved.set(Saved {})
  }

  erase_copy()
  cover()
}

// The slot keeps the last save that lost a field when it was rewritten, as an upgraded one does.
fn erase_copy() { _ = Storage.set(:local, "{slot_key}.replaced", none) }

// Earlier versions left that copy when they erased a game, and with no game there's no Start over.
task erase_leftover_copy {
  if @couple is none and not @is_unreadable { erase_copy() }
}
