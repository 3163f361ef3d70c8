// A card shows nothing that an added name would lack, such as a meaning. Otherwise the partner's
// additions would stand out.
import ../rules/names { Name }
import ../rules/surname { remark_on }
import ../rules/votes { Vote }

pub view NameCard(
  name: Name,
  spellings: List<Text>,
  surname: Str,
  stamp: Vote? = none,
  on.respell: Name,
) {
  <article class="paper centered name-card">
    if stamp is some(vote) { <span class="stamp vote-{vote.name}">{vote.label}</span> }
    <h2><FullName given={name.spelling} surname={surname}/></h2>
    if spellings.size > 1 {
      <div class="spellings" role="group" aria-label="Spelling">
        for spelling in spellings {
          <button
            class="small"
            aria-pressed={spelling == name.spelling}
            on.click={on.respell(Name { key: name.key, spelling })}
          >
            {spelling}
          </button>
        }
      </div>
    }
    if remark_on(name.spelling, surname) is some(remark) { <p class="remark">{remark}</p> }
  </article>
}

// The type shrinks with the name's length, so that a long one stays on its line.
pub view FullName(given: Str, surname: Str) {
  <span class="full-name" style.--letters={rough_width(given)}>
    <span class="given">{given}</span>
    if not surname.is_empty() { " " <span class="surname">{surname}</span> }
  </span>
}

// In average letters. An m or a w takes about two.
fn rough_width(name: Str) -> Int {
  name.char_count() + name.bytes.count(letter => letter is 'm' | 'M' | 'w' | 'W')
}
