import unicode
import ../rules/couple { Couple, Pool }

const nobody = Couple { first: "", second: "", surname: "", pool: :everything }

// `saved` is none until play has begun.
pub view CoupleForm(saved: Couple?, button: Str, on.save: Couple) {
  var draft = saved else nobody
  var was_submitted = false
  live tidied = Couple {
    first: unicode.trim(@draft.first),
    second: unicode.trim(@draft.second),
    surname: unicode.trim(@draft.surname),
    pool: @draft.pool,
  }

  live problem = if saved is some(couple) {
    @tidied.problem_replacing(couple)
  } else {
    @tidied.problem()
  }

  fn submit() {
    @was_submitted = true
    if @problem is none { on.save(@tidied) }
  }

  <form on.submit={submit()}>
    <div class="pair">
      <label>
        if saved is some(couple) { "{couple.first}’s name" } else { "Who goes first" }
        <input maxlength="24" value={edit @draft.first}/>
      </label>
      <label>
        if saved is some(couple) { "{couple.second}’s name" } else { "Who goes second" }
        <input maxlength="24" value={edit @draft.second}/>
      </label>
    </div>
    <label>
      "Baby’s surname"
      <input maxlength="40" placeholder="Optional" value={edit @draft.surname}/>
    </label>
    <label>
      "Names to suggest"
      <select value={edit @draft.pool}>
        for pool in Pool.all { <option value={pool.name}>{pool.label}</option> }
      </select>
    </label>
    if @was_submitted and @problem is some(problem) {
      <p class="alert danger" role="alert">{problem}</p>
    }
    <button class="primary large">{button}</button>
  </form>
}
