import fields
import extra/data_table
import ../rules/names { Key, Name }
import ../rules/votes { Ballot, Vote }
import ../state

pub data VoteRow { key: Key, spelling: Text, vote: Vote }
pub VoteRow is fields.Fields

pub view MyVotes(ballot: Ballot, marked: List<Key>) {
  live latest_first =
    ballot.map((key, mark) => VoteRow { key, spelling: mark.spelling, vote: mark.vote }).reversed()

  live columns = [
    data_table.column("spelling", "Name"),
    data_table.column("vote", "Vote"),
  ]

  live table = data_table.table(@latest_first, row => row.key, @columns, is_paged: false)

  <section class="paper stack">
    <h2>"{ballot.size.with_noun("vote", "votes")} so far"</h2>
    if ballot.is_empty() {
      <p class="muted">"Your votes will gather here, in case you change your mind."</p>
    } else {
      <p class="muted">"Change your mind about any of them. Only you can lift your vetoes."</p>
      if not marked.is_empty() {
        verb = if marked.size == 1 { "is" } else { "are" }
        <p class="shared-count">
          "{marked.size.with_commas()} of these {verb} on your shared list."
        </p>
      }
      <data_table.Search table={@table} label="Find a name or a vote"/>
      <data_table.Table table={@table} label="My votes" cards={false} style.max-height="50dvh">
        view cell(row, field) {
          mark_id: HtmlName? = if marked.has(row.key) { "shared-{row.key}" } else { none }
          if field == "vote" {
            <select
              class="vote-{row.vote.name}"
              aria-label="Vote on {row.spelling}"
              aria-describedby={mark_id}
              value={row.vote}
              on.change={state.vote_without_undo(
                Name { key: row.key, spelling: row.spelling },
                value,
              )}
            >
              for vote in Vote.all { <option value={vote.name}>{vote.label}</option> }
            </select>
          } else {
            <div class="name-cell">
              <span class="voted-name" class.vetoed={row.vote == :veto}>{row.spelling}</span>
              if mark_id is some(id) { " " <span id={id} class="badge shared">"Shared"</span> }
            </div>
          }
        }
      </data_table.Table>
    }
  </section>
}
