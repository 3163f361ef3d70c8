expect letters("Zoë-Mae O’Neil") == "zoemaeoneil"
expect letters("SØREN") == "soren"
expect sound_of("") == ""

// Saved votes depend on these exact sounds.
expect ["Kaitlynn", "Charleigh", "Phoenix", "Cecily"].map(name => sound_of(name))
  == ["kaitlen", "Carli", "foeniks", "sesili"]

test "every accent is dropped, and a special letter becomes plain ones" {
  for code in 0x300..=0x36f { expect letters("Ada{Char(code)}") == "ada" }
  expect ["Łucja", "Đorđe", "Işıl", "Sæunn", "Thieß"].map(name => letters(name))
    == ["lucja", "dorde", "isil", "saeunn", "thiess"]
}

test "a spoken final e sounds like a y" {
  for stem in "Ariadn Calliop Chlo Daphn Hermion Jess Khlo Penelop Persephon Phoeb Zo".words() {
    expect sound_of("{stem}e") == sound_of("{stem}y")
  }
}

test "spellings of one name sound the same" {
  for group in [
    "Aiden Aidan Ayden Aydin", "Caitlin Kaitlyn Kaitlynn", "Sophia Sofia Sofía", "Sara Sarah",
    "Ashley Ashleigh Ashlee Ashlie", "Jackson Jaxon Jaxson", "Chloe Khloé Chloey", "Zoe Zoey Zoie",
    "Eric Erik Erick", "Christopher Kristofer", "Mary-Jane Maryjane", "Mae May", "Aaron Aron",
    "Ellie Elly Elli", "Nicky Nikki", "Justin Justen",
  ] {
    spellings = group.split(' ').list()
    for spelling in spellings { expect sound_of(spelling) == sound_of(spellings[0]) }
  }
}

test "names that are only alike stay apart" {
  for (one, other) in [
    ("Daniel", "Danielle"), ("Julian", "Julianne"), ("Sara", "Zara"), ("Mia", "Maya"),
    ("Dan", "Don"), ("Leon", "Lean"), ("Jan", "Jane"), ("Cara", "Chara"), ("Noor", "Nor"),
    ("Ellie", "Eli"), ("Hallie", "Haley"), ("Millie", "Miley"), ("Kay", "Kai"),
    ("राम", "रीमा"), ("婷婷", "婷"),
  ] {
    expect sound_of(one) != sound_of(other)
  }
}
