// The shared list as text to copy: the winners' lines, and then each group under its heading.
import ./couple { Couple }
import ./matches { Match, grouped, reigning }

pub fn copied_text(shared: [Match], couple: Couple) -> Text {
  winners = reigning(shared).map(it => "{it.contest.kind.label}: {copied_line(it.name, couple)}")
  var parts: List<List<Text>> = if winners.is_empty() { [] } else { [winners] }
  for group in grouped(shared) {
    parts.push(["{group.kind.heading}"] + group.names.map(it => copied_line(it, couple)))
  }

  parts.map(lines => lines.join("\n")).join("\n\n")
}

fn copied_line(found: Match, couple: Couple) -> Text {
  name = couple.full_name(found.spelling)
  if found.other_spelling is some(other) { "{name} (or spelled {other})" } else { name }
}
