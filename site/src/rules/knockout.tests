test "five names take four bouts, and the odd one out meets the first winner" {
  var knockout = Knockout(["Ada", "Hugo", "Iris", "Leo", "Nora"])
  for (left, right, winner) in [
    ("Ada", "Hugo", "Hugo"), ("Iris", "Leo", "Iris"), ("Nora", "Hugo", "Nora"),
    ("Iris", "Nora", "Iris"),
  ] {
    expect knockout.champion() is none
    expect knockout.bout() == some((left, right))
    knockout.pick(winner)
  }

  expect knockout.champion() == "Iris" and knockout.bout() is none
  knockout.undo()
  expect knockout.bout() == some(("Iris", "Nora"))
}

test "a name can only win a bout that it's in" {
  var knockout = Knockout(["Ada", "Hugo", "Iris"])
  knockout.pick("Iris")
  expect knockout.winners.is_empty()
}

test "a name that's always preferred wins from any place, in a field of any size" {
  for size in 1..=8 {
    for best in 0..size {
      var knockout = Knockout(List.filled_by(size, i => "{i}"))
      while knockout.bout() is some((left, right)) {
        knockout.pick(if right == "{best}" { right } else { left })
      }

      expect knockout.champion() == "{best}"
    }
  }
}
