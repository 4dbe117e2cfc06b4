import ../share/questionnaire { Choices }

test "ticks give back the labels that were picked" (choices: Choices, are_picked: [Bool; 20]) {
  question = Question { id: "q", prompt: "Which?", kind: :multiple, choices }
  var picks = List<Int>()
  for i, choice in choices {
    if are_picked[i] { picks.push(choice.id) }
  }

  expect ticked_labels(question, ticks_for(question, Set.of(picks)))
    == question.chosen(picks).map(choice => Text(choice.label))
}
