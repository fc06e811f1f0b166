// Everything that's worked out from a survey.
import ./grouping { Group, Percent }
import ./isogloss { Isogloss }
import ./survey { Question, Survey, Village }

pub data Atlas {
  villages: List<Village>,
  isoglosses: List<Isogloss>,
  undivided: List<Question>,  // These got fewer than two words, so they have no boundary.
  groups: List<Group>,        // The members are indexes of isoglosses.
}

pub fn Atlas.of(survey: Survey, threshold: Percent) -> Atlas {
  var isoglosses = List<Isogloss>(), undivided = List<Question>()
  for question in survey.questions {
    found = isogloss.isoglosses_of(question, survey.villages)
    if found.is_empty() { undivided.push(question) } else { isoglosses.append(found) }
  }

  groups = grouping.groups_of(isoglosses.map(each => each.sides()), threshold)
  Atlas { villages: survey.villages, isoglosses, undivided, groups }
}

// The index of the group that an isogloss is in.
pub fn Atlas.group_of(self, index: Int) -> Int? {
  @groups.find_where(group => group.members.has(index))
}
