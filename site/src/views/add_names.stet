import ../rules/couple { Couple }
import ../rules/names { Name, find_starter, max_name_length, read_names }
import ../rules/votes { Ballot, Person, Vote }
import ../state

pub view AddNames(couple: Couple, voter: Person, ballot: Ballot, edit typed: Text) {
  // This isn't a toast, since one could still be showing in the partner's turn.
  var receipt = ""
  live list = read_names(@typed)
  live is_ready = not @list.names.is_empty() and @list.unreadable.is_empty()

  fn add(vote: Vote) {
    added = state.add_names(copy @typed, vote)
    if added.is_empty() { return }
    @receipt = "Saved as “{vote.label}”: {added.map(name => name.spelling).join(", ")}"
    @typed = ""
    Window.focus("own-names")
  }

  <section class="paper stack">
    <h2>"Have a name in mind?"</h2>
    <p class="muted">
      "Names you like are slipped in among {couple.name(voter.partner())}’s cards, a few at a time, "
      "and look like any other. A veto rules a name out for you both, until you change it."
    </p>
    <label>
      "Names of your own"
      <textarea
        id="own-names"
        placeholder="One, or several with commas between them"
        autocapitalize="words"
        autocomplete="off"
        spellcheck="false"
        value={edit @typed}
      ></textarea>
    </label>
    for i, text in @list.unreadable key i {
      <p class="alert danger">
        "“{text}” can’t be added. Use up to {max_name_length} letters, with no digits or symbols."
      </p>
    }
    for name in @list.names key name.key {
      if note_on(name, ballot) is some(note) { <p class="alert">{note}</p> }
    }
    for fold in @list.folds key fold.dropped.spelling {
      <p class="alert">
        "{fold.dropped.spelling} counts as a spelling of {fold.kept.spelling}. "
        "{fold.kept.spelling} is kept, since it comes first."
      </p>
    }
    <div class="choices">
      <button class="primary" disabled={not @is_ready} on.click={add(:love)}>"Add as love"</button>
      <button disabled={not @is_ready} on.click={add(:maybe)}>"Add as maybe"</button>
      <button disabled={not @is_ready} on.click={add(:veto)}>"Add as veto"</button>
    </div>
    <p class="success" role="status">{@receipt}</p>
  </section>
}

// Warns that a name will be folded into another, or will replace a vote.
fn note_on(name: Name, ballot: Ballot) -> Text? {
  if ballot.get(name.key) is some(mark) {
    return "You said “{mark.vote.label}” to {mark.spelling}. Adding {name.spelling} replaces that."
  }

  usual = (try find_starter(name.key)).name().spelling
  if usual == name.spelling { none } else { "{name.spelling} counts as a spelling of {usual}." }
}
