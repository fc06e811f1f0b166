// Drafts a list from a survey, for the user to edit.
import csv
import ./contrast { Contrast }
import ./survey { Answer, Question, Survey }
import ./word_list

// How many villages have to count for each side of a row.
pub type Minimum = Int where it >= 1

pub fn text(survey: Survey, minimum: Minimum) -> Text {
  var writer = csv.Writer.for_programs(',', line_ending: :lf)
  writer.write_row(word_list.headings)
  for question in survey.questions {
    for (word, rival) in pairs_in(question, minimum) {
      writer.write_row([question.thing, word, rival])
    }
  }

  writer.take_text()
}

// How many villages would count for `word` against `rival`.
spec fn support(question: Question, word: Text, rival: Text) -> Int {
  question.answers.count(
    answer => answer is some(given) and given.words.has(word) and not given.words.has(rival)
  )
}

spec fn is_attested(question: Question, word: Text, rival: Text, minimum: Int) -> Bool {
  support(question, word, rival) >= minimum and support(question, rival, word) >= minimum
}

// Every two words with enough villages on each side. The two, and the pairs, are in sorted order.
fn pairs_in(question: Question, minimum: Minimum) -> List<(Text, Text)> {
  claim every (word, rival) in result { is_attested(question, word, rival, minimum) }
  claim every word: Text {
    every rival: Text {
      if is_attested(question, word, rival, minimum) {
        result.has((word, rival)) or result.has((rival, word))
      }
    }
  }

  usages = question.words()
    .map(word => Usage.of(question, word))
    .filter(usage => usage.answers.size >= minimum)
  prove every word: Text {
    every rival: Text {
      if support(question, word, rival) >= minimum {
        any usage in usages { usage.word == word }
      }
    }
  }

  prove every usage in usages { usage.is_from(question) }
  var pairs = List<(Text, Text)>()
  for index, one in usages {
    invariant every (word, rival) in pairs { is_attested(question, word, rival, minimum) }
    invariant every i in 0..index {
      every j in i + 1..usages.size {
        if is_attested(question, usages[i].word, usages[j].word, minimum) {
          pairs.has((usages[i].word, usages[j].word))
        }
      }
    }

    pairs.append(pairs_with(question, one, usages[index + 1..], minimum))
  }

  pairs
}

// The pairs that begin with one word. Only the claims need the question.
fn pairs_with(
  question: Question,
  one: Usage,
  later: [Usage],
  minimum: Minimum,
) -> List<(Text, Text)> {
  proved require one.is_from(question), every other in later { other.is_from(question) }
  claim every (word, rival) in result { is_attested(question, word, rival, minimum) }
  claim every other in later {
    if is_attested(question, one.word, other.word, minimum) { result.has((one.word, other.word)) }
  }

  var pairs = List<(Text, Text)>()
  for other in later {
    if one.count_without(other.word) >= minimum and other.count_without(one.word) >= minimum {
      pairs.push((one.word, other.word))
    }
  }

  pairs
}

// The answers that have a word. Comparing two words only has to look at theirs.
data Usage { word: Text, answers: List<Answer> }

spec fn Usage.is_from(self, question: Question) -> Bool {
  every rival: Text {
    @answers.count(answer => not answer.words.has(rival)) == support(question, @word, rival)
  }
}

fn Usage.of(question: Question, word: Text) -> Usage {
  claim result.word == word and result.is_from(question)

  var answers = List<Answer>()
  for answer in question.answers {
    if answer is some(given) and given.words.has(word) { answers.push(given) }
  }

  Usage { word, answers }
}

fn Usage.count_without(self, rival: Text) -> Int {
  @answers.count(answer => not answer.words.has(rival))
}
