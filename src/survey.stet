// A survey as it's saved.
import ../share/questionnaire { Question }
import ../share/survey_details { Details }

pub data Survey { author_id: Text, details: Details, questions: List<Question> = [] }
