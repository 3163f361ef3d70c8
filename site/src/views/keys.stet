import widgets/shortcuts

// Each key presses the button that it names, so it only works while that's on the screen.
const commands = [
  shortcuts.Command { id: "v", label: "Veto", keys: "v" },
  shortcuts.Command { id: "n", label: "No", keys: "n" },
  shortcuts.Command { id: "m", label: "Maybe", keys: "m" },
  shortcuts.Command { id: "l", label: "Love", keys: "l" },
  shortcuts.Command { id: "u", label: "Undo", keys: "u" },
]

var listener = shortcuts.Listener()

pub fn hear(key: KeyEvent) {
  if key.repeat { return }
  letter = @listener.press(key, commands) else return
  Window.click_match("button[aria-keyshortcuts={letter}]", 0)
}

pub view Hints() {
  <p class="hints muted">
    <span>"Swipe right for love, and left for no. A veto rules a name out for you both."</span>
    <span class="wide-only">
      for command in commands key command.id {
        <span class="key"><shortcuts.KeyCaps keys={command.keys}/>" {command.label}"</span>
      }
    </span>
  </p>
}
