// A researcher writes conditions.
import calls { Seen }
import server/scenarios
import ./coffee { buy, cafe, card, cups, matters, no_cups, online, routed_draft, to_34 }
import ./fixtures { Study, worded }
import ./main { play }
import ./questions
import ./surveys

with scenarios

fn Study.move(self, position: Int, before: Int?) {
  listed = @design().questions
  @rae.send(Server.questions.move(@id, listed[position].id, before.map(it => copy listed[it].id)))
}

fn Study.delete(self, position: Int) {
  @rae.send(Server.questions.remove(@id, Seen.of(@design().questions[position])))
}

fn expect_refusal(study: Study, named: Int, change: fn() fails calls.CallError) {
  before = study.design()
  expect change() fails e
    and e.kind is :invalid
    and e.message.contains("“{before.questions[named].prompt}”")
  expect study.design() == before
}

test "a change that would break a condition is refused, and names the question that has it" {
  play(() => {
    study = routed_draft()
    expect_refusal(
      study,
      matters,
      () => study.reword(buy, it => it.choices.retain(choice => choice.id != online)),
    )
    expect_refusal(study, buy, () => study.delete(cups))
    expect_refusal(study, buy, () => study.move(cups, none))
    expect_refusal(study, card, () => study.move(card, buy))
    expect_refusal(study, card, () => study.reword(card, it => { it.kind = :screening }))
    for id in [cafe, no_cups, 99] {
      expect_refusal(study, cups, () => study.reword(cups, it => { it.condition = [id] }))
    }

    expect_refusal(study, card, () => study.delete(0))  // Some quotas depend on it too.
  })
}

test "a change that leaves each condition whole is accepted" {
  play(() => {
    study = routed_draft()
    conditions = Map.of(study.design().questions, it => (copy it.id, copy it.condition))
    study.reword(buy, it => { it.choices[0].label = "Grocer" })
    study.move(card, matters)
    study.reword(cups, it => { it.kind = :screening })
    expect Map.of(study.design().questions, it => (copy it.id, copy it.condition)) == conditions
  })
}

test "a condition can name a screening question that was added later, while it stays one" {
  play(() => {
    study = routed_draft()
    study.rae.send(Server.questions.add(study.id, worded("Dog?", :screening, 70, ["Yes", "No"])))
    study.reword(cups, it => { it.condition = [70] })
    expect_refusal(study, cups, () => study.reword(card + 1, it => { it.kind = :single }))
  })
}

test "publishing fixes the conditions and marks, and a copy can change its own" {
  play(() => {
    study = routed_draft().published()
    published = study.design().questions
    expect study.reword(card, it => { it.condition = [to_34] }) fails e
      and e.message.contains("has been published")
    expect study.reword(buy, it => { it.choices[4].is_exclusive = false }) fails e
      and e.message.contains("has been published")

    other = Study { ..study, id: study.rae.send(Server.surveys.duplicate(study.id)) }
    expect other.design().questions == published
    other.reword(card, it => { it.condition = [to_34] })
    other.reword(buy, it => { it.choices[4].is_exclusive = false })
    expect other.design().questions[card].condition == [to_34]
    expect not other.design().questions[buy].choices[4].is_exclusive
    expect study.design().questions == published
  })
}
