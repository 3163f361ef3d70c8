// Most presses put something new under the finger. The second half of a double tap is ignored, or
// it would vote on a name that nobody has read, or lift the partner's curtain.

// Returns false if this press follows another too closely. Otherwise it starts the pause.
pub fn accept_press() -> Bool {
  if pause.running { return false }
  pause()
  true
}

// Ignores the guarded presses for a moment.
pub action pause() {
  skip if running

  await sleep(300ms)
}
