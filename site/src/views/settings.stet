import icons { Icon }
import widgets/dialog
import ../rules/couple { Couple }
import ../state
import ./couple_form { CoupleForm }

pub view Settings(couple: Couple) {
  var is_open = false

  fn save(changed: Couple) {
    if state.set_couple(changed) { @is_open = false }
  }

  <button class="ghost icon" aria-label="Settings" on.click={@is_open = true}>
    <Icon name={icons.settings}/>
  </button>
  if @is_open {
    <dialog.Dialog aria-label="Your details" on.close={@is_open = false}>
      <div class="stack">
        <h2>"Your details"</h2>
        <p class="muted">
          "The order of turns is fixed. Changing a name here only corrects what that person is called."
        </p>
        <p class="muted">
          "New suggestions begin with the next turn. "
          "Your votes are kept, so a name that one of you has liked can still come up. "
          "Choosing girls’ or boys’ names hides the other knockout and its winner."
        </p>
        <CoupleForm saved={couple} button="Save" on.save={save(value)}/>
        <div class="row">
          <button class="ghost danger" on.click={ask_to_erase()}>"Start over"</button>
          <button class="ghost end" on.click={@is_open = false}>"Cancel"</button>
        </div>
      </div>
    </dialog.Dialog>
  }
}

action ask_to_erase() {
  skip if running

  detail = "This erases both people’s votes and your shared list. It can’t be undone."
  if await dialog.confirm(
    "Start over?",
    detail: detail,
    accept: "Erase everything",
    is_destructive: true,
  ) {
    state.erase()
  }
}
