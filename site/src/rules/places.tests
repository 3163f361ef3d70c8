test "only the top eight contend" {
  candidates = "Ada Eve Ida Ivy Kai Leo Max Mia Uma Zoe".words().list().map(key => Candidate {
    key,
    is_last_winner: key == "Zoe",
    is_new: key != "Ada",
    is_loved_by_both: true,
  })

  expect draw(candidates, []) == ["Mia", "Max", "Leo", "Kai", "Ivy", "Ida", "Eve", "Zoe"]
}
