// A Study is a survey on a scene's server, with Rae, who wrote it. Its methods make the calls that
// the page would. tea.tests and coffee.tests each have one to start from.
import calls { Edit, Seen }
import test_tabs { BrowserTab }
import server/scenarios { TestClient, wait }
import /share/questionnaire { Wording, main_questions }
import /share/quota_terms { Cap, Terms }
import /share/survey_details { Details, HoldMinutes }
import ../fieldwork { Progress }
import ../people { invited }
import ../questions
import ../quotas
import ../surveys { Design }
import ../taking { ShownStage, Sitting }

pub data Study { rae: TestClient, id: Text }

pub fn researcher(name: Str) -> TestClient { invited(name, :researcher).0 }

// It has no questions yet, and holds places for ten minutes.
pub fn empty_draft(rae: TestClient) -> Study {
  Study { rae, id: rae.send(Server.surveys.create(Details { title: "Tea", hold_minutes: 10 })) }
}

// ## What Rae does

pub fn Study.open_panel(self, name: Str) -> BrowserTab {
  @rae.open_tab("/surveys/{@id}?show={name}")
}

pub fn Study.add_question(self, wording: Wording) { @rae.send(Server.questions.add(@id, wording)) }

// A question's position counts the screening questions too.
pub fn Study.reword(self, position: Int, change: fn(edit Wording)) {
  question = copy @design().questions[position]
  var wording = question.wording()
  change(edit wording)
  _ = @rae.send(Server.questions.update(@id, question.id, Edit.of(question.wording(), wording)))
}

pub fn Study.move(self, position: Int, before: Int?) {
  listed = @design().questions
  @rae.send(Server.questions.move(@id, listed[position].id, before.map(it => copy listed[it].id)))
}

pub fn Study.remove_question(self, position: Int) {
  @rae.send(Server.questions.remove(@id, Seen.of(@design().questions[position])))
}

pub fn Study.add_quota(self, terms: Terms) { @rae.send(Server.quotas.add(@id, terms)) }

pub fn Study.set_cap(self, name: Str, cap: Cap) {
  quota = @design().quotas.first_where(it => it.name == name) else panic("there's no such quota")
  terms = Terms { ..quota.terms(), cap }
  saved = @rae.send(Server.quotas.update(@id, quota.id, Edit.of(quota.terms(), terms)))
  expect saved == terms
}

pub fn Study.with_time_limit(self, hold_minutes: HoldMinutes) -> Study {
  details = @design().details
  _ = @rae.send(Server.surveys.update(@id, Edit.of(details, Details { ..details, hold_minutes })))
  self
}

pub fn Study.published(self) -> Study {
  @rae.send(Server.surveys.publish(Seen.of(@design())))
  self
}

pub fn Study.set_open(self, is_open: Bool) { @rae.send(Server.surveys.set_open(@id, is_open)) }

pub fn Study.copied(self) -> Study {
  Study { ..self, id: @rae.send(Server.surveys.duplicate(@id)) }
}

// ## What Rae is shown

pub fn Study.design(self) -> Design { @rae.send(Server.surveys.design(@id)) }
pub fn Study.progress(self) -> Progress { @rae.send(Server.fieldwork.progress(@id)) }

// Finished, Answering now, Ran out of time, Turned away and Screened out.
pub fn Study.totals(self) -> List<Int> {
  shown = @progress()
  [shown.finished, shown.answering, shown.timed_out, shown.turned_away, shown.screened_out]
}

// The held places in each quota.
pub fn Study.held(self) -> List<Int> { @progress().fills.map(it => it.held) }

// The completed, held and open places.
pub fn Study.figures(self, quota_name: Str) -> (Int, Int, Int) {
  fill = @progress().fills.first_where(it => it.quota.name == quota_name)
    else panic("there's no such quota")
  (fill.completed, fill.held, fill.open)
}

// The spreadsheet, without its headings or quotation marks.
pub fn Study.sheet_rows(self) -> List<Text> {
  @rae.get("/surveys/{@id}/results.csv").body.lines()[1..].map(it => it.trim().replace("\"", ""))
}

// ## What a respondent does

// A browser with another name is another device.
pub fn Study.open_survey(self, person: TestClient, browser: Str = "") -> BrowserTab {
  person.open_tab("/take/{@id}", browser: browser)
}

pub fn Study.screen(self, person: TestClient, picks: List<Int>) -> Bool {
  person.send(Server.taking.screen(@id, picks))
}

pub fn Study.retry(self, person: TestClient) -> Bool { person.send(Server.taking.retry(@id)) }

// Sends the picks to every main question, so one that has none of them is left blank.
pub fn Study.answer_all_questions(self, person: TestClient, picks: List<Int>) {
  for question in main_questions(@design().questions) {
    person.send(Server.taking.answer(@id, question.id, picks))
  }
}

// Answers the question at one position.
pub fn Study.answer_one_question(self, person: TestClient, position: Int, picks: List<Int>) {
  person.send(Server.taking.answer(@id, @design().questions[position].id, picks))
}

// Answers just the main questions that have some of these picks, and leaves the rest alone.
pub fn Study.answer_picked_questions(self, person: TestClient, picks: List<Int>) {
  for question in main_questions(@design().questions) {
    if picks.any(pick => question.offers(pick)) {
      person.send(Server.taking.answer(@id, question.id, picks))
    }
  }
}

pub fn Study.finish(self, person: TestClient) {
  person.send(Server.taking.finish(@id, @picks_of(person)))
}

pub fn Study.finish_now(self, person: TestClient) { person.send(Server.taking.finish_now(@id)) }

pub fn Study.leave(self, person: TestClient) { person.send(Server.taking.leave(@id)) }

// Gets a place, and answers the questions that these picks are for.
pub fn Study.fill_in(self, person: TestClient, picks: List<Int>) {
  expect @screen(person, picks)
  @answer_picked_questions(person, picks)
}

pub fn Study.complete(self, person: TestClient, picks: List<Int>) {
  @fill_in(person, picks)
  @finish(person)
}

pub fn Study.run_out(self, person: TestClient, picks: List<Int>) {
  @fill_in(person, picks)
  wait(11m)
}

// ## What a respondent is shown

pub fn Study.sitting_of(self, person: TestClient) -> Sitting {
  person.send(Server.taking.sitting(@id))
}

pub fn Study.stage_of(self, person: TestClient) -> ShownStage? { @sitting_of(person).stage }
pub fn Study.picks_of(self, person: TestClient) -> List<Int> { @sitting_of(person).picks }
