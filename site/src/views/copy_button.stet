import icons { Icon }
import widgets/toasts
import ../rules/copied_list { copied_text }
import ../rules/couple { Couple }
import ../rules/matches { Match }

pub view CopyButton(couple: Couple, shared: List<Match>) {
  <button class="ghost" on.click={copy_list(copied_text(shared, couple), shared.size)}>
    <Icon name={icons.copy_icon}/>"Copy the shared list"
  </button>
}

action copy_list(text: Text, name_count: Int) {
  skip if running

  if await Clipboard.write(text) {
    toasts.show("Copied {name_count.with_noun("name", "names")}.", kind: :success)
  } else {
    toasts.show("This browser wouldn’t copy the list.", kind: :error)
  }
}
