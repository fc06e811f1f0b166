// Drafts a list from a survey, for the user to edit.
import csv
import ./contrast { Contrast }
import ./survey { Answer, Question, Survey }
import ./word_list

// How many villages have to count for each side of a row.
pub type Minimum = Int where it >= 1

pub fn text(survey: Survey, minimum: Minimum) -> Text {
  var writer = csv.Writer.for_programs(',', line_ending: :lf)
  writer.write_row(word_list.headings)
  for question in survey.questions {
    for (word, rival) in pairs_in(question, minimum) {
      writer.write_row([question.thing, word, rival])
    }
  }

  writer.take_text()
}

// Every two words with enough villages on each side. The two, and the pairs, are in sorted order.
fn pairs_in(question: Question, minimum: Minimum) -> List<(Text, Text)> {
  usages = question.words()
    .map(word => Usage.of(question, word))
    .filter(usage => usage.answers.size >= minimum)
  var pairs = List<(Text, Text)>()
  for index, one in usages {
    for other in usages[index + 1..] {
      if one.count_without(other.word) >= minimum and other.count_without(one.word) >= minimum {
        pairs.push((one.word, other.word))
      }
    }
  }

  pairs
}

// The answers that have a word. Comparing two words only has to look at theirs.
data Usage { word: Text, answers: List<Answer> }

fn Usage.of(question: Question, word: Text) -> Usage {
  var answers = List<Answer>()
  for answer in question.answers {
    if answer is some(given) and given.words.has(word) { answers.push(given) }
  }

  Usage { word, answers }
}

fn Usage.count_without(self, rival: Text) -> Int {
  @answers.count(answer => not answer.words.has(rival))
}
