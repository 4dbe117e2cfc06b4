// Whatever the server has agreed to save, it has to be able to use. The tests of reads save more
// than one request has the memory for.
import calls { Seen }
import server/scenarios
import ../share/questionnaire { Kind, Label, Prompt, max_choices, max_questions }
import ../share/quota_terms { QuotaName }
import ./account { joined, signed_in }
import ./fieldwork
import ./fixtures { Study, capped, worded }
import ./main { play, play_with_memory }
import ./questions
import ./quotas { max_quotas }
import ./results
import ./surveys { new_draft, researcher }
import ./taking

with scenarios

test "each read works, however many surveys there are" {
  set_time_limit(5m)
  play_with_memory(2 << 20, () => {
    (study, are_published) = (long_study(label_size: 100), each(false, true))
    for _ in 0..20 {
      other = Study { ..study, id: study.rae.send(Server.surveys.duplicate(study.id)) }
      if are_published {
        study.rae.send(Server.surveys.publish(Seen.of(other.design())))
      }
    }

    check_reads(study, written: 21, open: if are_published { 21 } else { 1 }, finished: 0)
  })
}

test "each read works, however much has been answered" {
  set_time_limit(5m)
  play_with_memory(512 << 10, () => {
    study = long_study(label_size: 10)
    everything = List.filled_by(max_questions * max_choices, i => i)[max_choices - 1..].list()
    for i in 0..70 { study.complete(joined("person{i}"), everything) }
    check_reads(study, written: 1, open: 1, finished: 70)
  })
}

test "a draft whose questions and quotas are at every limit can be deleted or published" {
  set_time_limit(5m)
  play(() => {
    study = largest_draft()
    spare = Study { ..study, id: study.rae.send(Server.surveys.duplicate(study.id)) }
    study.rae.send(Server.surveys.delete(Seen.of(spare.design())))
    study.rae.send(Server.surveys.publish(Seen.of(study.design())))
    check_reads(study, written: 1, open: 1, finished: 0)
  })
}

fn largest_draft() -> Study {
  (rae, first_id) = (researcher("rae"), Int.min_value())
  study = Study { rae, id: new_draft(rae) }
  prompt = longest("", text => Prompt.of(text) is not none)
  labels: List<Label> =
    List.filled_by(max_choices, i => longest("{i}", text => Label.of(text) is not none))
  for i in 0..max_questions {
    kind: Kind = if i == 0 { :single } else { :screening }
    rae.send(
      Server.questions.add(study.id, worded(prompt, kind, first_id + i * max_choices, labels))
    )
  }

  name = longest("", text => QuotaName.of(text) is not none)
  everyone = List.filled_by((max_questions - 1) * max_choices, i => first_id + max_choices + i)
  for _ in 0..max_quotas {
    rae.send(Server.quotas.add(study.id, capped(name, 100_000, everyone)))
  }

  study
}

// Pads a text with a character that takes six bytes in JSON.
fn longest(start: Str, is_allowed: fn(Text) -> Bool) -> Text {
  var text = Text(start)
  while is_allowed("{text}\u{1}") { text.add("\u{1}") }
  text
}

// It has a thousand choices.
fn long_study(label_size: Size) -> Study {
  rae = researcher("rae")
  study = Study { rae, id: new_draft(rae) }
  labels: List<Label> = List.filled_by(max_choices, i => "Choice {i}".pad_end(label_size, 'x'))
  for i in 0..max_questions {
    kind: Kind = if i == 0 { :screening } else { :multiple }
    rae.send(Server.questions.add(study.id, worded("Which?", kind, i * max_choices, labels)))
  }

  rae.send(Server.quotas.add(study.id, capped("Total", 100_000, [])))
  rae.send(Server.surveys.publish(Seen.of(study.design())))
  study
}

fn check_reads(study: Study, written: Int, open: Int, finished: Int) {
  (id, quota_id, visitor) = (study.id, copy study.design().quotas[0].id, joined("visitor"))
  expect visitor.send(Server.taking.invitations()).size == open
  expect visitor.send(Server.taking.sitting(id)).is_open
  for reader in [study.rae, signed_in("admin")] {
    expect reader.send(Server.surveys.list()).size == written
    expect reader.send(Server.fieldwork.progress(id)).finished == finished
    expect reader.send(Server.results.tally(id, none)).base == finished
    expect reader.send(Server.results.tally(id, quota_id)).base == finished

    sheet = reader.get("/surveys/{id}/results.csv")
    expect sheet.status() == 200 and sheet.body.lines().size == finished + 1
  }
}
