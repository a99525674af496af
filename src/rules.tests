import ./lines { BadLine }

const text = """
  # Standing order 41
  order=as_listed
  max_degree = 3
  identical_to_rejected = falls
  wider_than_adopted = stands
  rival_insertion = falls
  """

expect read_rules(text) == Rules {
  max_degree: 3,
  order: :as_listed,
  identical_to_rejected: :falls,
  wider_than_adopted: :stands,
  rival_insertion: :falls,
}

test "a rule that's missing or has a bad value is refused" {
  expect read_rules(text.replace("rival_insertion", "#")) fails Problem {
    message: "rival_insertion is missing: it can be falls or stands",
  }

  expect read_rules(text.replace("stands", "yes")) fails Problem {
    message: "wider_than_adopted has to be falls or stands",
  }

  expect read_rules(text.replace("3", each("0", "-1", "two", ""))) fails Problem {
    message: "max_degree has to be a whole number, from 1 up",
  }
}

test "a line that's unknown, repeated or no setting is refused" {
  extra = each("quorum = 51", "order = as_listed", "order")
  expect read_rules("{text}\n{extra}") fails BadLine { line_number: 7, .. }
}
