import ../rules/couple { Couple }
import ../rules/notes { Note, notes_on }
import ../rules/typed_list { read_names }
import ../rules/typed_name { is_disguised, max_name_length, mixes_alphabets }
import ../rules/votes { Ballot, Person, Vote }
import ../state

pub view AddNames(couple: Couple, voter: Person, ballot: Ballot, edit typed: Text) {
  // This isn't a toast, since one could still be showing in the partner's turn.
  var receipt = ""
  live list = read_names(@typed)
  live is_ready = not @list.names.is_empty() and @list.unreadable.is_empty()

  fn add(vote: Vote) {
    added = state.add_names(copy @typed, vote)
    if added.is_empty() { return }
    spellings = added.map(name => name.spelling).join(", ")
    @receipt = if state.is_unsaved {
      "Added as “{vote.label}”, but not saved: {spellings}"
    } else {
      "Saved as “{vote.label}”: {spellings}"
    }

    @typed = ""
    Window.focus("own-names")
  }

  <section class="paper stack">
    <h2>"Have a name in mind?"</h2>
    <p class="muted">
      "Names you like are slipped in among {couple.name(voter.partner())}’s cards, a few at a time, "
      "and look like any other. A veto rules a name out for you both, until you change it."
    </p>
    <label>
      "Names of your own"
      <textarea
        id="own-names"
        placeholder="One, or several with commas between them"
        autocapitalize="words"
        autocomplete="off"
        spellcheck="false"
        value={edit @typed}
      ></textarea>
    </label>
    for i, note in notes_on(@list, ballot) key i {
      <p class="alert" class.danger={note is :unreadable(_)}>{in_words(note)}</p>
    }
    <div class="choices">
      <button class="primary" disabled={not @is_ready} on.click={add(:love)}>"Add as love"</button>
      <button disabled={not @is_ready} on.click={add(:maybe)}>"Add as maybe"</button>
      <button disabled={not @is_ready} on.click={add(:veto)}>"Add as veto"</button>
    </div>
    <p class="success" role="status">{@receipt}</p>
  </section>
}

fn in_words(note: Note) -> Text {
  match note {
    :unreadable(text) if text.chars.any(is_disguised) =>
      "“{text}” has a hidden or styled character. Please retype it in plain letters."
    :unreadable(text) if mixes_alphabets(text) =>
      "“{text}” mixes two alphabets. Please retype it in one."
    :unreadable(text) =>
      "“{text}” can’t be added. Use up to {max_name_length} letters, with no digits or symbols."
    :replaces(name, mark) =>
      "You said “{mark.vote.label}” to {mark.spelling}. Adding {name.spelling} replaces that."
    :joins_starter(name, usual) => "{name.spelling} counts as a spelling of {usual}."
    :folded(fold) => "{fold.dropped.spelling} counts as a spelling of {fold.kept.spelling}. "
      + "{fold.kept.spelling} is kept, since it comes first."
    :has_space(text) =>
      "“{text}” counts as one name. Put commas between different names, and leave off the surname."
  }
}
