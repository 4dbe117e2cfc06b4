"""Sets up surveys on the built server and takes them, for the scripts here and in slow/."""
import os

QUESTIONS, CHOICES, QUOTAS = 50, 20, 100  # the most that a survey may have


class Survey:
    """Its author is an admin, who makes each call that names nobody else."""

    def __init__(self, admin, id):
        self.admin, self.id = admin, id

    def design(self):
        return self.admin.call("surveys/design", id=self.id)

    def progress(self):
        return self.admin.call("fieldwork/progress", id=self.id)

    def tally(self):
        return self.admin.call("results/tally", id=self.id)

    def download(self):
        return self.admin.browser.open(f"{os.environ['URL']}/surveys/{self.id}/results.csv", timeout=60)

    def add_quota(self, name, cap, choice_ids):
        self.admin.call("quotas/add", survey_id=self.id, terms=dict(name=name, cap=cap, choice_ids=choice_ids))

    def set_cap(self, quota, cap):
        terms = {name: quota[name] for name in ["name", "cap", "choice_ids"]}
        change = dict(was=terms, now=terms | dict(cap=cap))
        self.admin.call("quotas/update", survey_id=self.id, quota_id=quota["id"], change=change)

    def set_time_limit(self, minutes):
        details = self.design()["details"]
        self.admin.call("surveys/update", id=self.id, change=dict(was=details, now=details | dict(hold_minutes=minutes)))

    def publish(self):
        design = self.design()
        self.admin.call("surveys/publish", seen=design)
        self.main_question_ids = [it["id"] for it in design["questions"] if it["kind"] != "screening"]
        return self

    def screen(self, person, picks):
        return person.call("taking/screen", id=self.id, picks=picks)

    def answer_all_questions(self, person, picks):
        for question_id in self.main_question_ids:
            person.call("taking/answer", id=self.id, question_id=question_id, picks=picks)

    def picks_of(self, person):
        return person.call("taking/sitting", id=self.id)["picks"]

    def finish(self, person, shown):
        person.call("taking/finish", id=self.id, shown=shown)


def listed_surveys(admin):
    return [Survey(admin, listed["id"]) for listed in admin.call("surveys/list")]


def example_draft(admin):
    return Survey(admin, admin.call("surveys/create_example"))


def longest_draft(admin, title="Tea", introduction="", prompt="Which?", label=str, first_id=0,
                  kind=lambda number: "multiple" if number > 0 else "screening", condition=lambda number: []):
    """It has every question and choice that it may, and the choices' ids count up from `first_id`.

    `kind` and `condition` are given a question's number, and `label` a choice's within its question."""
    id = admin.call("surveys/create", details=dict(title=title, introduction=introduction))
    for number in range(QUESTIONS):
        choices = [dict(id=first_id + number * CHOICES + i, label=label(i)) for i in range(CHOICES)]
        wording = dict(prompt=prompt, kind=kind(number), choices=choices, condition=condition(number))
        admin.call("questions/add", survey_id=id, wording=wording)
    return Survey(admin, id)
