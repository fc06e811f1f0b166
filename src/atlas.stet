// Everything that's worked out from a survey.
import ./isogloss { Isogloss }
import ./survey { Question, Survey, Village }

pub data Atlas {
  villages: List<Village>,
  isoglosses: List<Isogloss>,
  undivided: List<Question>,  // These got fewer than two words, so they have no boundary.
}

pub fn Atlas.of(survey: Survey) -> Atlas {
  var isoglosses = List<Isogloss>(), undivided = List<Question>()
  for question in survey.questions {
    found = isogloss.isoglosses_of(question, survey.villages)
    if found.is_empty() { undivided.push(question) } else { isoglosses.append(found) }
  }

  Atlas { villages: survey.villages, isoglosses, undivided }
}
