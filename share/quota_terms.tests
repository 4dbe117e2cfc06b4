import ./questionnaire { Choice, Label }

fn question(first_id: Int, labels: [Label]) -> Question {
  choices = List.filled_by(labels.size, i => Choice { id: first_id + i, label: labels[i] })
  Question { id: "{first_id}", prompt: "Which?", kind: :screening, choices }
}

fn age_and_region() -> List<Question> {
  [question(1, ["Young", "Old"]), question(3, ["North", "South", "West"])]
}

// Lists which of the six kinds of people a quota counts.
fn counted_by(choice_ids: List<Int>) -> List<(Int, Int)> {
  quota = Quota { id: "q", name: "Some", cap: 1, choice_ids }
  everyone = [(1, 3), (1, 4), (1, 5), (2, 3), (2, 4), (2, 5)]
  everyone.filter(((age, region)) => quota.matches(age_and_region(), [age, region]))
}

test "a quota takes any of its choices within a question, and needs each of its questions" {
  expect counted_by([]).size == 6
  expect counted_by([1]) == [(1, 3), (1, 4), (1, 5)]
  expect counted_by([5, 3]) == [(1, 3), (1, 5), (2, 3), (2, 5)]
  expect counted_by([4, 2, 3]) == [(2, 3), (2, 4)]
}

test "a group is described in the order of the questions" {
  expect describe_group(age_and_region(), []) == "Everyone"
  expect describe_group(age_and_region(), [4, 3]) == "North or South"
  expect describe_group(age_and_region(), [4, 2, 3]) == "Old and (North or South)"
}

test "an answer that two questions share is described with its question" {
  questions = [
    Question { ..question(1, ["Yes", "No"]), prompt: "Car?" },
    Question { ..question(3, ["Yes", "No"]), prompt: "Dog?" },
  ]
  expect describe_group(questions, [3]) == "Dog? Yes"
  expect describe_group(questions, [1, 4]) == "(Car? Yes) and (Dog? No)"
}
