import widgets/menus
import ../rules/matches { Match }
import ../rules/names { Kind }
import ../state

// A button that opens the three kinds. It isn't a plain <select>, whose arrow keys would send the
// name to another group before a choice was made.
pub view KindMenu(found: Match, children: view()) {
  live id: HtmlName = "kind-{found.key}"

  fn choose(kind: Kind) {
    state.set_kind(found.key, kind)

    // The focus follows a name that moves to another group.
    Window.focus(@id)
  }

  <div class="kind-menu">
    <menus.Select id={@id} aria-label="{found.spelling}: {found.kind.label}">
      view label() { children() }
      for kind in Kind.all {
        <menus.Option selected={kind == found.kind} on.click={choose(kind)}>
          {kind.label}
        </menus.Option>
      }
    </menus.Select>
  </div>
}
