expect letters("Zoë-Mae O’Neil") == "zoemaeoneil"
expect letters("SØREN") == "soren"
expect sound_of("") == ""

// Saved votes depend on these exact sounds.
expect ["Kaitlynn", "Charleigh", "Phoenix", "Cecily"].map(name => sound_of(name))
  == ["kaitlen", "Carli", "foeniks", "sesili"]

test "spellings of one name sound the same" {
  for group in [
    "Aiden Aidan Ayden Aydin", "Caitlin Kaitlyn Kaitlynn", "Sophia Sofia Sofía", "Sara Sarah",
    "Ashley Ashleigh Ashlee Ashlie", "Jackson Jaxon Jaxson", "Chloe Khloé Chloey", "Zoe Zoey Zoie",
    "Eric Erik Erick", "Christopher Kristofer", "Mary-Jane Maryjane", "Mae May", "Aaron Aron",
    "Ellie Elly Elli", "Nicky Nikki",
  ] {
    spellings = group.split(' ').list()
    for spelling in spellings { expect sound_of(spelling) == sound_of(spellings[0]) }
  }
}

test "names that are only alike stay apart" {
  for (one, other) in [
    ("Daniel", "Danielle"), ("Julian", "Julianne"), ("Sara", "Zara"), ("Mia", "Maya"),
    ("Dan", "Don"), ("Leon", "Lean"), ("Jan", "Jane"), ("Cara", "Chara"), ("Noor", "Nor"),
    ("Ellie", "Eli"), ("Hallie", "Haley"), ("Millie", "Miley"), ("Kay", "Kai"),
    ("राम", "रीमा"), ("婷婷", "婷"),
  ] {
    expect sound_of(one) != sound_of(other)
  }
}
