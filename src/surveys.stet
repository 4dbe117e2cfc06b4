// A researcher's surveys.
import fields
import server/backend { Tx, User }
import ../share/questionnaire { Question }
import ../share/quota_terms { Quota }
import ../share/survey_details { Details }
import ./access
import ./account
import ./state { State }
import ./survey { Survey }

pub data ListedSurvey { key id: Text, title: Text, author: Text }

pub ListedSurvey is fields.Fields

export query list(user: User, db: State) -> List<ListedSurvey> {
  access.surveys_to_run(db, user).map(((id, survey)) => ListedSurvey {
    id,
    title: survey.details.title,
    author: account.name_of(db, survey.author_id),
  })
}

// A survey as its researcher has set it up.
pub data Design { key id: Text, details: Details, questions: List<Question>, quotas: List<Quota> }

export query design(user: User, db: State, id: Text) -> Design {
  design_of(id, access.survey_to_run(db, user, id))
}

fn design_of(id: Str, survey: Survey) -> Design {
  Design { id, details: survey.details, questions: survey.questions, quotas: survey.quotas }
}

export mutation create(user: User, edit db: State, edit tx: Tx, details: Details) -> Text {
  access.check_researcher(user)
  id = tx.new_id()
  db.surveys.insert(id, Survey { author_id: user.id, details })
  id
}
