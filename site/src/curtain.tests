import random
import test_tabs { css, open_tab, wait }
import ./playing { press, resume, start_game, start_over, top_card }
import ./saves { saved_in }

with test_tabs

test "no key votes or undoes from behind the curtain" {
  tab = resume(:first, "Ada Hugo")
  for button in ["Love", "Hide"] { press(tab, button) }
  saved = saved_in(tab)
  for key in ["l", "m", "n", "v", "u"] {
    tab.press(key)
    wait(500ms)
    expect saved_in(tab) == saved
  }

  press(tab, "I’m Sam")
  tab.press("u")
  expect top_card(tab) == "Ada"
}

// The phases of a round: the heading with the curtain down and up, and the button that lifts it.
table Screen | covered: Str       | lift: Str         | uncovered: Str {
  sam        | "Over to Sam"      | "I’m Sam"         | "Sam’s turn"
  jo         | "Over to Jo"       | "I’m Jo"          | "Jo’s turn"
  both       | "The votes are in" | "We’re both here" | "No new matches this round"
}

test "however two tabs are used, each shows a phase only once its own curtain is lifted for it" {
  set_time_limit(120s)
  tabs = [resume(:first, "Ada"), open_tab("/")]
  var is_lifted = [true, false], phases_done = 0, rng = random.new(1)
  for _ in 0..80 {
    (which, screen) = (rng.below(2), Screen.all[phases_done % 3])
    tab = tabs[which]
    match rng.below(6) {
      0 => {
        tab.reload()
        is_lifted[which] = false
      }
      1 => {
        tab.hide()
        tab.show()
        if screen != :both { is_lifted[which] = false }
      }
      _ if not is_lifted[which] => {
        press(tab, screen.lift)
        is_lifted[which] = true
      }
      else => {
        press(tab, if screen == :both { "Play round {phases_done / 3 + 2}" } else { "End turn" })
        phases_done += 1
        is_lifted = [false, false]
      }
    }

    now = Screen.all[phases_done % 3]
    for i in 0..2 {
      expect tabs[i].texts(css("h1")) == [if is_lifted[i] { now.uncovered } else { now.covered }]
      expect tabs[i].is_visible(css(".name-card")) == (is_lifted[i] and now != :both)
    }
  }

  expect phases_done >= 6
}

test "a turn that's open in one tab is covered when another starts over in the other order" {
  forgotten = resume(:first, "Ada")
  tab = open_tab("/")
  start_over(tab)
  start_game(tab, "Jo", "Sam")
  expect forgotten.texts(css("h1")) == ["Over to Jo"]
}
