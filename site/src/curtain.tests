// When the curtain falls, and what it keeps from whoever is holding the device.
import random
import test_tabs { css, open_tab, wait }
import ./playing { press, resume, start_game, start_over, top_card }
import ./saves { saved_in }

with test_tabs

test "no key votes or undoes from behind the curtain" {
  tab = resume(:first, "Ada Hugo")
  for button in ["Love", "Hide"] { press(tab, button) }
  saved = saved_in(tab)
  for key in ["l", "m", "n", "v", "u"] {
    tab.press(key)
    wait(500ms)
    expect saved_in(tab) == saved
  }

  press(tab, "I’m Sam")
  tab.press("u")
  expect top_card(tab) == "Ada"
}

// The phases of a round: the heading with the curtain down and up, and the button that lifts it.
table Screen | covered: Str       | lift: Str         | uncovered: Str {
  sam        | "Over to Sam"      | "I’m Sam"         | "Sam’s turn"
  jo         | "Over to Jo"       | "I’m Jo"          | "Jo’s turn"
  both       | "The votes are in" | "We’re both here" | "No new matches this round"
}

test "however two tabs are used, each shows a phase only once its own curtain is lifted for it" {
  set_time_limit(120s)
  tabs = [resume(:first, "Ada"), open_tab("/")]
  var is_lifted = [true, false], phases_done = 0, rng = random.new(1)
  for _ in 0..80 {
    (which, screen) = (rng.below(2), Screen.all[phases_done % 3])
    tab = tabs[which]
    match rng.below(6) {
      0 => {
        tab.reload()
        is_lifted[which] = false
      }
      1 => {
        tab.hide()
        tab.show()
        if screen != :both { is_lifted[which] = false }
      }
      _ if not is_lifted[which] => {
        press(tab, screen.lift)
        is_lifted[which] = true
      }
      else => {
        press(tab, if screen == :both { "Play round {phases_done / 3 + 2}" } else { "End turn" })
        phases_done += 1
        is_lifted = [false, false]
      }
    }

    now = Screen.all[phases_done % 3]
    for i in 0..2 {
      expect tabs[i].texts(css("h1")) == [if is_lifted[i] { now.uncovered } else { now.covered }]
      expect tabs[i].is_visible(css(".name-card")) == (is_lifted[i] and now != :both)
    }
  }

  expect phases_done >= 6
}

test "a turn that's open in one tab is covered when another starts over in the other order" {
  forgotten = resume(:first, "Ada")
  tab = open_tab("/")
  start_over(tab)
  start_game(tab, "Jo", "Sam")
  expect forgotten.texts(css("h1")) == ["Over to Jo"]
}

test "the curtain falls on Hide, on a reload and when the device is put away" {
  tab = resume(:second, "Ada Hugo")
  press(tab, "Love")
  match each(0..3) {
    0 => tab.click("Hide")
    1 => tab.reload()
    else => {
      tab.hide()
      tab.show()
    }
  }

  expect tab.is_visible("Over to Jo") and not tab.screen().contains("Hugo")
  press(tab, "I’m Jo")
  expect top_card(tab) == "Hugo"
}

test "a turn that was left open in another tab is covered when it ends" {
  forgotten = resume(:first, "Ada Hugo")
  tab = open_tab("/")
  press(tab, "I’m Sam")
  press(tab, "End turn")
  expect forgotten.is_visible("Over to Jo")
}

test "a turn can go back and forth between two tabs, and the idle one is covered" {
  one = resume(:first, "Ada Hugo Iris")
  other = open_tab("/")
  press(other, "I’m Sam")
  press(other, "Love")
  expect one.is_visible("Over to Sam")
  press(one, "I’m Sam")
  press(one, "No")
  expect top_card(one) == "Iris" and other.is_visible("Over to Sam")
}
