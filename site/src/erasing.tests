// Start over, and what "Erase everything" leaves in the browser.
import test_tabs { BrowserTab, TabStorageArea, open_tab }
import ./old_saves { save_with_one_winner }
import ./playing { press, resume, start_game, start_over, type_names }
import ./saves { open_save, reload_with, saved_in, slot }

with test_tabs

fn play_on(tab: BrowserTab) {
  for button in ["We’re both here", "Play round 2", "I’m Sam", "Love"] { press(tab, button) }
}

// Every key and value that the browser has, in any area.
fn all_stored(tab: BrowserTab) -> List<Text> {
  TabStorageArea.all.flat_map(
    area => tab.stored_keys(area).map(key => "{key} = {tab.stored(area, key) else ""}")
  )
}

fn has_a_name(tab: BrowserTab) -> Bool {
  all_stored(tab)
    .any(text => "Sam Jo Okafor Ada Wren Otto".words().list().any(it => text.contains(it)))
}

test "nothing is left of a save from the page that had one knockout" {
  tab = open_save(save_with_one_winner)
  play_on(tab)

  // The copy may have been made long before.
  if each(false, true) { tab.reload() }
  expect has_a_name(tab)
  start_over(tab)
  expect not has_a_name(tab)
  tab.reload()
  expect not has_a_name(tab) and tab.is_visible("Who’s choosing?")
}

// The last has a field that this page doesn't know, as it might after a rollback.
const earlier_saves: List<Text> = [
  save_with_one_winner,
  save_with_one_winner.replace(`,"favorite":"Ada","played":["Ada","Wren"]`, ""),
  save_with_one_winner.replace(`"round":1`, `"round":1,"nickname":"Wren"`),
]

test "whatever came before, all that's left is an empty save, and any copy of an unreadable one" {
  set_time_limit(120s)
  tab = open_tab("/")
  var due: List<Text> = []
  if each(false, true) {
    reload_with(tab, "Tycho, cut short")
    start_game(tab, "Alex", "Kim")
    due.push("{slot}.unread = Tycho, cut short")
  }

  reload_with(tab, earlier_saves[each(0..earlier_saves.size)])
  if each(false, true) {
    play_on(tab)
    type_names(tab, "Marig")
  }

  tab.set_storage_full(each(false, true))
  start_over(tab)
  for _ in 0..2 {
    expect Set.of(all_stored(tab).filter(text => text != "{slot} = \{}")) == Set.of(due)
    expect tab.is_visible("Who’s choosing?")
    tab.reload()
  }
}

test "a copy that an earlier Start over left behind goes when the page opens" {
  (saved, is_kept) = each(("\{}", false), ("cut short", true))
  tab = open_save(saved)
  tab.store(:local, "{slot}.replaced", save_with_one_winner)
  tab.reload()
  expect has_a_name(tab) == is_kept
}

test "a game that was erased while storage was full can be followed by one that's saved" {
  tab = open_save(save_with_one_winner)
  tab.set_storage_full(true)
  start_over(tab)
  tab.set_storage_full(false)
  start_game(tab, "Alex", "Kim")
  tab.reload()
  expect tab.is_visible("Over to Alex")
}

test "starting over asks first, and then erases the votes" {
  tab = resume(:first, "Ada")
  for button in ["Love", "Settings", "Start over"] { press(tab, button) }
  tab.press("escape")
  expect saved_in(tab).contains("Ada")
  for button in ["Start over", "Erase everything"] { press(tab, button) }
  expect tab.is_visible("Who’s choosing?") and saved_in(tab) == "\{}"
}

test "after starting over, the two can go in the other order" {
  tab = resume(:first, "Ada")
  start_over(tab)
  start_game(tab, "Jo", "Sam")
  expect tab.is_visible("Over to Jo")
}
