// An answer in a few bytes, so that all of a survey's fit in one request's memory.
import ../share/questionnaire { Question }

// Has a bit for each of a question's choices, from the lowest.
pub type Ticks = u32

pub fn ticks_for(question: Question, picks: Set<Int>) -> Ticks {
  claim every i, choice in question.choices { is_ticked(result, i) == picks.has(choice.id) }

  var ticks: Ticks = 0
  for i, choice in question.choices {
    if picks.has(choice.id) { ticks |= 1 << i }
  }

  ticks
}

pub fn ticked_labels(question: Question, ticks: Ticks) -> List<Text> {
  var labels = List<Text>()
  for i, choice in question.choices {
    if is_ticked(ticks, i) { labels.push(choice.label) }
  }

  labels
}

fn is_ticked(ticks: Ticks, position: Int) -> Bool { (ticks >> position) & 1 == 1 }
