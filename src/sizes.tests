// Whatever the server has agreed to save, it has to be able to use. The tests of reads save more
// than one request has the memory for.
import calls { Seen }
import test_tabs
import server/scenarios { kill, start, wait }
import ../share/questionnaire { Kind, Label, Prompt, max_choices, max_questions }
import ../share/quota_terms { QuotaName }
import ./account { joined, signed_in }
import ./fieldwork
import ./main { play, play_with_memory }
import ./quotas { max_quotas }
import ./results
import ./surveys
import ./taking
import ./testing/coffee { cafe, coffee_draft, one, south, taste, to_34 }
import ./testing/study { Study, empty_draft, researcher }
import ./testing/tabs { click_each }
import ./testing/wordings { capped, worded }

with scenarios

test "each read works, however many surveys there are" {
  set_time_limit(5m)
  play_with_memory(2 << 20, () => {
    (study, are_published) = (long_study(label_size: 100), each(false, true))
    for _ in 0..20 {
      other = study.copied()
      if are_published { _ = other.published() }
    }

    check_reads(study, written: 21, open: if are_published { 21 } else { 1 }, finished: 0)
  })
}

test "each read works, however much has been answered" {
  set_time_limit(5m)
  play_with_memory(512 << 10, () => {
    study = long_study(label_size: 10, is_chained: each(false, true))
    everything = [0] + List.filled_by(max_questions * max_choices, i => i)[max_choices..].list()
    for i in 0..70 { study.complete(joined("person{i}"), everything) }
    check_reads(study, written: 1, open: 1, finished: 70)
  })
}

// slow/crowd.py does the same with 10,000 people, and the usual memory.
test "a survey works after more holds have run out than one request could rewrite" {
  set_time_limit(5m)
  play_with_memory(3 << 20, () => {
    (study, crowd) = (roomy_study(), List.filled_by(160, i => joined("person{i}")))
    for person in crowd { expect study.screen(person, [to_34, south]) }
    study.answer_picked_questions(crowd[158], [one, cafe, taste])
    wait(11m)

    first = each(0..4)
    for step in first..first + 4 {
      match step % 4 {
        0 => { expect study.screen(joined("newcomer"), [to_34, south]) }
        1 => { expect study.retry(crowd[159]) }
        2 => study.finish_now(crowd[158])
        else => study.set_cap("Whole sample", 50)
      }
    }

    for _ in 0..2 {
      expect study.figures("Whole sample") == (1, 2, 47) and study.totals() == [1, 2, 158, 0, 0]
      kill()
      start([])
    }
  })
}

test "a draft whose questions and quotas are at every limit can be deleted or published" {
  set_time_limit(5m)
  play(() => {
    study = largest_draft(main_count: 1)
    spare = study.copied()
    study.rae.send(Server.surveys.delete(Seen.of(spare.design())))
    check_reads(study.published(), written: 1, open: 1, finished: 0)
  })
}

test "a draft whose conditions are at their limit too can be published" {
  set_time_limit(5m)
  play(() => {
    study = largest_draft(main_count: max_questions - 1)
    check_reads(study.published(), written: 1, open: 1, finished: 0)
  })
}

test "a changed screening answer erases the longest chain of answers" with test_tabs {
  set_time_limit(5m)
  play(() => {
    (study, hal) = (long_study(label_size: 10, is_chained: true), joined("hal"))
    first_choices = List.filled_by(max_questions, i => i * max_choices)
    expect study.screen(hal, first_choices)
    study.answer_all_questions(hal, first_choices)
    tab = study.open_survey(hal)
    expect tab.is_visible("49 of 49 answered")

    click_each(tab, ["Change", "Choice 1xx", "Continue"])
    expect study.picks_of(hal) == [1]
    tab.click("Finish")
    expect tab.is_visible("Thank you!")
  })
}

// A young southerner takes 98 places in it.
fn roomy_study() -> Study {
  study = coffee_draft()
  for quota in study.design().quotas {
    if quota.cap > 0 { study.set_cap(quota.name, 100_000) }
  }

  for i in 0..94 { study.add_quota(capped("All {i}", 100_000, [])) }

  study.published()
}

// The main questions come first. A caller can fill a list of ticks by repeating them.
fn largest_draft(main_count: Size) -> Study {
  (study, first_id) = (empty_draft(researcher("rae")), Int.min_value())
  prompt = longest("", text => Prompt.of(text) is not none)
  labels: List<Label> =
    List.filled_by(max_choices, i => longest("{i}", text => Label.of(text) is not none))
  wordings = List.filled_by(max_questions, i => {
    worded(
      prompt,
      if i < main_count { :single } else { :screening },
      first_id + i * max_choices,
      labels,
    )
  })

  for wording in wordings { study.add_question(wording) }

  screening = wordings[main_count..].flat_map(it => it.choices.map(choice => choice.id))
  everyone = List.filled_by(max_questions * max_choices, i => screening[i % screening.size])
  for i in 0..main_count {
    study.reword(i, it => { it.condition = everyone })
  }

  name = longest("", text => QuotaName.of(text) is not none)
  for _ in 0..max_quotas { study.add_quota(capped(name, 100_000, everyone)) }

  study
}

// Pads a text with a character that takes six bytes in JSON.
fn longest(start: Str, is_allowed: fn(Text) -> Bool) -> Text {
  var text = Text(start)
  while is_allowed("{text}\u{1}") { text.add("\u{1}") }
  text
}

// It has a thousand choices. In a chain, each question hangs on the first choice of the one before.
fn long_study(label_size: Size, is_chained: Bool = false) -> Study {
  study = empty_draft(researcher("rae"))
  labels: List<Label> = List.filled_by(max_choices, i => "Choice {i}".pad_end(label_size, 'x'))
  for i in 0..max_questions {
    kind: Kind = if i == 0 { :screening } else { :multiple }
    var wording = worded("Which?", kind, i * max_choices, labels)
    if is_chained and i > 0 { wording.condition = [(i - 1) * max_choices] }
    study.add_question(wording)
  }

  study.add_quota(capped("Total", 100_000, []))
  study.published()
}

fn check_reads(study: Study, written: Int, open: Int, finished: Int) {
  (id, quota_id, visitor) = (study.id, copy study.design().quotas[0].id, joined("visitor"))
  expect visitor.send(Server.taking.invitations()).size == open
  expect study.sitting_of(visitor).is_open
  for reader in [study.rae, signed_in("admin")] {
    expect reader.send(Server.surveys.list()).size == written
    expect reader.send(Server.fieldwork.progress(id)).finished == finished
    expect reader.send(Server.results.tally(id, none)).base == finished
    expect reader.send(Server.results.tally(id, quota_id)).base == finished

    sheet = reader.get("/surveys/{id}/results.csv")
    expect sheet.status() == 200 and sheet.body.lines().size == finished + 1
  }
}
