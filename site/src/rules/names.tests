import ./typed_name { read_name }

test "every listed spelling leads to its own starter name" {
  expect starter_by_key.size == starters.size
  for starter in starters {
    for spelling in starter.spellings {
      expect read_name(spelling) == Name { key: starter.spellings[0], spelling }
    }
  }
}

test "an unlisted spelling joins the starter name that it sounds like" {
  expect name_of("Kathrin").key == "Catherine"
  expect name_of("Jaxson").key == "Jackson"
  expect name_of("Emmaleigh").key == name_of("Emalie").key
  expect name_of("Marigold").key == "~marigold"
  expect name_of("Marygold").key == "~marigold"
}

expect find_starter("Iris")?.meaning == "rainbow"
expect find_starter("~marigold") is none
