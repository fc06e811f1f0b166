// Everything that's worked out from a survey.
import ./frame { Frame }
import ./grouping { Group, Percent }
import ./isogloss { Isogloss }
import ./survey { Question, Survey, Village }

pub data Atlas {
  villages: List<Village>,
  frame: Frame,  // Every map uses this one, so that they can be compared.
  isoglosses: List<Isogloss>,
  undivided: List<Question>,  // These got fewer than two words, so they have no boundary.
  groups: List<Group>,        // The members are indexes of isoglosses.
}

pub fn Atlas.of(survey: Survey, threshold: Percent) -> Atlas {
  var isoglosses = List<Isogloss>(), undivided = List<Question>()
  for question in survey.questions {
    invariant every each in isoglosses { each.is_right_for(survey.villages) }

    found = isogloss.isoglosses_of(question, survey.villages)
    if found.is_empty() { undivided.push(question) } else { isoglosses.append(found) }
  }

  groups = grouping.groups_of(isoglosses.map(each => each.sides()), threshold)
  frame = Frame.around(survey.villages.map(village => village.at))
  Atlas { villages: survey.villages, frame, isoglosses, undivided, groups }
}

// The index of the group that an isogloss is in.
pub fn Atlas.group_of(self, index: Int) -> Int? {
  @groups.find_where(group => group.members.has(index))
}
