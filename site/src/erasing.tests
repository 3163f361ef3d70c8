// What "Erase everything" leaves in the browser.
import test_tabs { BrowserTab, TabStorageArea, open_tab }
import ./app
import ./playing { press }

with test_tabs

const slot = "names-we-both-like"

// From the page that had one knockout. Both love Ada and Wren, Sam vetoed Otto, and Ada won.
const old_save =
  `{"session":{"couple":{"first":"Sam","second":"Jo","surname":"Okafor","pool":"everything"},`
    + `"round":1,"votes":{"first":{"Ada":{"vote":"love","spelling":"Ada"},`
    + `"Wren":{"vote":"love","spelling":"Wren"},"Otto":{"vote":"veto","spelling":"Otto"}},`
    + `"second":{"Ada":{"vote":"love","spelling":"Ada"},"Wren":{"vote":"love","spelling":"Wren"}}},`
    + `"stage":"together","favorite":"Ada","played":["Ada","Wren"]}}`

fn open_with(saved: Str) -> BrowserTab {
  tab = open_tab("/")
  tab.store(:local, slot, saved)
  tab.reload()
  tab
}

fn play_on(tab: BrowserTab) {
  for button in ["We’re both here", "Play round 2", "I’m Sam", "Love"] { press(tab, button) }
}

fn erase(tab: BrowserTab) {
  for button in ["Settings", "Start over", "Erase everything"] { press(tab, button) }
}

// Every key and value that the browser has, in any area.
fn all_stored(tab: BrowserTab) -> List<Text> {
  TabStorageArea.all.flat_map(
    area => tab.stored_keys(area).map(key => "{key} = {tab.stored(area, key) else ""}")
  )
}

fn has_a_name(tab: BrowserTab) -> Bool {
  all_stored(tab)
    .any(text => "Sam Jo Okafor Ada Wren Otto".words().list().any(it => text.contains(it)))
}

test "nothing is left of a save from the page that had one knockout" {
  tab = open_with(old_save)
  play_on(tab)

  // The copy may have been made long before.
  if each(false, true) { tab.reload() }
  expect has_a_name(tab)
  erase(tab)
  expect not has_a_name(tab)
  tab.reload()
  expect not has_a_name(tab) and tab.is_visible("Who’s choosing?")
}
