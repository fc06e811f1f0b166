// Everything that's worked out from a survey.
import ./frame { Frame }
import ./grouping { Group, Name, Percent }
import ./isogloss { Isogloss, covers_words, has_two_words }
import ./survey { Question, Survey, Village }
import ./word_list { Choice }

pub data Atlas {
  villages: List<Village>,
  frame: Frame,  // Every map uses this one, so that they can be compared.
  isoglosses: List<Isogloss>,
  undivided: List<Question>,  // These got fewer than two words, so they have no boundary.
  groups: List<Group>,        // The members are indexes of isoglosses.
}

// The groups compare the lines that are reported, in the villages that count. A group's map draws
// each member's line, so that has to run between villages.
pub spec fn Atlas.has_right_groups(self, threshold: Int) -> Bool {
  splits = @isoglosses.map(each => each.split(@villages))
  grouping.are_disjoint(@groups)
    and grouping.are_complete(@groups, splits, threshold)
    and grouping.favor_strong_pairs(@groups, splits, threshold)
    and every group in @groups {
      group.is_alike_within(splits, threshold)
        and group.has_right_figures(splits)
        and every member in group.members {
          splits[member].has(:first) and splits[member].has(:second)
        }
    }
}

// Has a boundary for every word.
pub fn Atlas.of(survey: Survey, threshold: Percent) -> Atlas {
  proved require every question in survey.questions { question.has_single_words() }
  claim result.villages == survey.villages

  // Every boundary is the best for its word, going by the survey's own answers.
  claim every each in result.isoglosses {
    survey.questions.has(each.question)
      and each.is_right_for(survey.villages)
      and each.has_right_words()
  }

  // Every word gets a boundary, unless it's the only one for its thing.
  claim every question in survey.questions {
    if has_two_words(question) {
      covers_words(result.isoglosses, question)
    } else {
      result.undivided.has(question)
    }
  }

  claim every question in result.undivided { not has_two_words(question) }

  claim result.has_right_groups(threshold)

  var isoglosses = List<Isogloss>(), undivided = List<Question>()
  for done, question in survey.questions {
    invariant every each in isoglosses {
      survey.questions.has(each.question)
        and each.is_right_for(survey.villages)
        and each.has_right_words()
    }

    invariant every asked in survey.questions[..done] {
      if has_two_words(asked) { covers_words(isoglosses, asked) } else { undivided.has(asked) }
    }

    found = isogloss.isoglosses_of(question, survey.villages)
    if found.is_empty() { undivided.push(question) } else { isoglosses.append(found) }
  }

  assembled(survey, isoglosses, undivided, threshold)
}

// Has just the boundaries that a list asks for, in its order.
pub fn Atlas.of_list(survey: Survey, choices: [Choice], threshold: Percent) -> Atlas {
  proved require every choice in choices { survey.questions.has(choice.question) }
  claim result.villages == survey.villages and result.undivided.is_empty()
  claim result.isoglosses.size == choices.size and every index, each in result.isoglosses {
    each.question == choices[index].question
      and each.contrast == choices[index].contrast
      and each.is_right_for(survey.villages)
  }

  claim result.has_right_groups(threshold)

  isoglosses =
    choices.map(choice => isogloss.isogloss_of(choice.question, survey.villages, choice.contrast))
  assembled(survey, isoglosses, [], threshold)
}

fn assembled(
  survey: Survey,
  take isoglosses: List<Isogloss>,
  take undivided: List<Question>,
  threshold: Percent,
) -> Atlas {
  proved require every each in isoglosses { each.has_replies_of(survey.villages) }
  claim result.villages == survey.villages
  claim result.isoglosses == isoglosses and result.undivided == undivided
  claim result.has_right_groups(threshold)

  sides = isoglosses.map(each => each.sides())
  prove sides == isoglosses.map(each => each.split(survey.villages))
  names = isoglosses.map(each => name_of(each))
  groups = grouping.groups_of(sides, names, threshold)
  frame = Frame.around(survey.villages.map(village => village.at))
  Atlas { villages: survey.villages, frame, isoglosses, undivided, groups }
}

fn name_of(isogloss: Isogloss) -> Name {
  Name {
    thing: isogloss.question.thing,
    labels: [isogloss.label(:first), isogloss.label(:second)],
    sides: [isogloss.contrast.words, isogloss.contrast.against],
  }
}

// The index of the group that an isogloss is in.
pub fn Atlas.group_of(self, index: Int) -> Int? {
  claim if result is some(at) {
    @groups[at].members.has(index)
  } else {
    every group in @groups { not group.members.has(index) }
  }

  @groups.find_where(group => group.members.has(index))
}
