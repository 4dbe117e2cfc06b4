// Compares routing with a plain reading of NOTES.md, on small surveys with any conditions and any
// answers.
import ./questionnaire { Choice, Kind }

// Question n has the choices 2n and 2n + 1. The screening question, number 0, is listed last.
fn question(number: Int, condition: List<Int>) -> Question {
  kind: Kind = if number == 0 { :screening } else { :multiple }
  choices = [Choice { id: 2 * number, label: "Yes" }, Choice { id: 2 * number + 1, label: "No" }]
  Question { id: "{number}", prompt: "Well?", kind, choices, condition }
}

fn ids_in(bits: Int) -> List<Int> {
  List.filled_by(8, id => id).filter(id => (bits >> id) & 1 == 1)
}

// A skipped question meets no condition, whatever was once given for it.
fn is_asked(conditions: [List<Int>], number: Int, picks: [Int]) -> Bool {
  max_depth 4

  ticked = conditions[number]
  ticked.all(id => {
    ticked.any(other => other / 2 == id / 2 and picks.has(other))
      and is_asked(conditions, id / 2, picks)
  })
}

test "just the answers to questions that are still asked are kept" (
  first: u8,
  second: u8,
  third: u8,
) {
  conditions = [[], ids_in(first % 4), ids_in(second % 16), ids_in(third % 64)]
  questions = [1, 2, 3, 0].map(number => question(number, conditions[number]))
  for bits in 0..256 {
    picks = ids_in(bits)
    kept = without_skipped(questions, picks)
    expect kept == picks.filter(id => is_asked(conditions, id / 2, picks))
    expect asked_questions(questions, kept)
      == questions[..3].filter(it => is_asked(conditions, it.choices[0].id / 2, picks))
  }
}
