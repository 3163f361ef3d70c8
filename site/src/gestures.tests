// Voting by swipe and by key. site/test/swipes.py tries the mouse's other buttons.
import test_tabs { BrowserTab, css, wait }
import ./playing { my_votes, resume, top_card }

with test_tabs

fn hold_card_at(tab: BrowserTab, pixels: F64) {
  tab.finger_down(css(".pile"), 250.0, 40.0)
  for part in [0.5, 1.0] { tab.finger_move(css(".pile"), 250.0 + part * pixels, 40.0) }
}

test "a long swipe votes, and says how before it's let go" {
  tab = resume(:first, "Ada Hugo Iris")
  for (pixels, stamp) in [(150.0, ".stamp.vote-love"), (-150.0, ".stamp.vote-no")] {
    hold_card_at(tab, pixels)
    expect tab.is_visible(css(stamp))
    tab.finger_up()
    wait(500ms)
  }

  expect my_votes(tab) == ["Hugo: no", "Ada: love"]
}

test "a swipe that's short or interrupted doesn't vote, and a spelling can still be pressed" {
  tab = resume(:first, "Sarah Hugo")
  hold_card_at(tab, 150.0)
  tab.cancel_touch()
  hold_card_at(tab, 60.0)
  tab.finger_up()
  wait(500ms)
  tab.click("Sara")
  expect top_card(tab) == "Sara" and not tab.is_visible(css(".stamp"))
}

test "each key casts its vote, and a key that's held votes once" {
  tab = resume(:first, "Ada Hugo Iris Leo Otto")
  for key in ["l", "m", "l", "u", "n"] {
    tab.press(key)
    wait(500ms)
  }

  tab.key_down("v")
  wait(500ms)
  tab.key_repeat("v")
  tab.key_up("v")
  tab.click("My votes")
  tab.press("l")
  expect tab.is_visible("4 votes so far")
  expect my_votes(tab) == ["Leo: veto", "Iris: no", "Hugo: maybe", "Ada: love"]
}
