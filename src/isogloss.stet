// Turns a survey's questions into isoglosses: boundaries with the words on each side of them.
import ./boundary { Boundary, Reply }
import ./geometry { AnyLine, Point }
import ./hull { Hull }
import ./survey { Question, Village }
import ./sweep { Side }

pub type Isogloss {
  pub readonly question: Question,
  pub readonly word: Text,
  pub readonly rival: Text?,          // This is none if `word` stands against several others.
  pub readonly replies: List<Reply>,  // There's one for each village.
  pub readonly boundary: Boundary,
}
  claim @boundary.exceptions.is_empty() == boundary.has_perfect_division(@replies)

// Whether a village answered, and a line has it on the wrong side. Those who say `word` belong
// above.
pub spec fn is_misplaced(village: Village, answer: Text?, word: Str, line: AnyLine) -> Bool {
  answer is some(said) and (said == word) != line.has_above(village.at)
}

// The indexes of the villages that `line` would make exceptions, going by the answers themselves.
pub spec fn Isogloss.misplaced_by(self, line: AnyLine, villages: [Village]) -> [Int] {
  range_list(0, min(villages.size, @question.answers.size))
    .filter(i => is_misplaced(villages[i], @question.answers[i], @word, line))
}

// A village is silent just if it gave no answer, and is on the word's side just if it said the
// word.
pub spec fn Isogloss.has_replies_of(self, villages: [Village]) -> Bool {
  @replies.size == villages.size
    and @question.answers.size == villages.size
    and every i, reply in @replies {
      reply.at == villages[i].at
        and (reply.side is none) == (@question.answers[i] is none)
        and (reply.side == :first) == (@question.answers[i] == @word)
    }
}

// The exceptions are just the misplaced villages, no line has fewer, and nobody who answered is on
// it.
pub spec fn Isogloss.has_best_line(self, villages: [Village]) -> Bool {
  line = @boundary.line
  @boundary.exceptions == @misplaced_by(line.as_any(), villages)
    and (every other: AnyLine {
      @boundary.exceptions.size <= @misplaced_by(other, villages).size
    })
    and every i, village in villages {
      if @question.answers.get(i) is some(some(_)) {
        line.a * village.at.x + line.b * village.at.y != line.c
      }
    }
}

// Somebody said the word and somebody said another. If a rival is named, all of those said that.
pub spec fn Isogloss.has_right_words(self) -> Bool {
  @question.answers.has(@word)
    and (any answer in @question.answers { answer is some(said) and said != @word })
    and every answer in @question.answers {
      answer is none or answer == @word or @rival is none or answer == @rival
    }
}

pub spec fn Isogloss.is_right_for(self, villages: [Village]) -> Bool {
  @has_replies_of(villages) and @has_best_line(villages) and @has_right_words()
}

pub spec fn has_two_words(question: Question) -> Bool {
  any one in question.answers {
    any other in question.answers { one is not none and other is not none and one != other }
  }
}

// Whether each word that was given for a thing is named by one of the isoglosses.
pub spec fn covers_words(isoglosses: [Isogloss], question: Question) -> Bool {
  every answer in question.answers {
    answer is none or any each in isoglosses {
      each.question == question and (answer == each.word or answer == each.rival)
    }
  }
}

// Two words share one isogloss. Of three or more, each has its own, against all the others.
pub fn isoglosses_of(question: Question, villages: [Village]) -> List<Isogloss> {
  require question.answers.size == villages.size
  claim never panics
  claim every each in result { each.question == question and each.is_right_for(villages) }
  claim if has_two_words(question) { covers_words(result, question) } else { result.is_empty() }

  // No word gets two boundaries.
  claim every j, later in result {
    every earlier in result[..j] {
      earlier.word != later.word and earlier.rival is none and later.rival is none
    }
  }

  match question.words() {
    [] | [_] => []
    [word, rival] => [isogloss_of(question, villages, word, rival)]
    words => words.map(word => isogloss_of(question, villages, word, none))
  }
}

fn isogloss_of(question: Question, villages: [Village], word: Str, rival: Str?) -> Isogloss {
  proved require question.answers.size == villages.size, question.answers.has(word)
  claim result.question == question and result.word == word and result.rival == rival
  claim result.has_replies_of(villages)
  claim result.has_best_line(villages)

  replies = List.filled_by(villages.size, index => Reply {
    at: villages[index].at,
    side: question.answers[index].map(said => if said == word { Side.first } else { Side.second }),
  })

  Isogloss { question, word, rival, replies, boundary: boundary.best_boundary(replies) }
}

pub fn Isogloss.label(self, side: Side) -> Str {
  match side {
    :first => @word
    :second => @rival else "other words"
  }
}

pub fn Isogloss.title(self) -> Text { "{@question.thing}: {@label(:first)} / {@label(:second)}" }

// Where the villages that use one of the two words are, wherever the line puts them.
pub spec fn Isogloss.positions(self, side: Side) -> [Point] {
  @replies.filter(reply => reply.side == side).map(reply => reply.at)
}

// The hulls to show, which are the first word's and then the second's.
pub fn Isogloss.overlapping_hulls(self) -> [Hull; 2]? {
  claim (result is none) == boundary.has_perfect_division(@replies)
  claim if result is some(hulls) {
    hulls[0].is_around(@positions(:first))
      and hulls[1].is_around(@positions(:second))
      and hulls[0].overlaps(hulls[1])
  }

  if @boundary.exceptions.is_empty() { return none }

  (first, second) = (@hull(:first), @hull(:second))
  prove every line: AnyLine {
    not hull.is_all_above(line, first.corners)
      or any corner in second.corners { line.has_above(corner) }
  } by {
    parted_hulls_part_the_words(self, first, second, line)
  }

  [first, second]
}

fn Isogloss.hull(self, side: Side) -> Hull {
  claim result.is_around(@positions(side))

  Hull.of(@replies.filter(reply => reply.side == side).map(reply => reply.at))
}

// How the line that's reported splits the villages that answered, whatever they said.
pub spec fn Isogloss.split(self, villages: [Village]) -> List<Side?> {
  range_list(0, min(villages.size, @question.answers.size)).map(i => {
    side: Side = if @boundary.line.as_any().has_above(villages[i].at) { :first } else { :second }
    if @question.answers[i] is none { none } else { some(side) }
  })
}

// The side of the line that each village is on, or none for one that gave no answer.
pub fn Isogloss.sides(self) -> List<Side?> {
  claim result.size == @replies.size
  claim every villages: List<Village> {
    if @has_replies_of(villages) { result == @split(villages) }
  }

  @replies.map(reply => reply.side.map(_ => boundary.side_of(@boundary.line, reply.at)))
}

// The side that has every village that answered, if the line doesn't run between them.
pub fn Isogloss.only_side(self) -> Side? {
  claim if result is some(only) {
    every side in @sides() { side is none or side == only }
  } else {
    @sides().has(:first) and @sides().has(:second)
  }

  sides = @sides()
  if not sides.has(:second) { :first } else if not sides.has(:first) { :second } else { none }
}

proof fn parted_hulls_part_the_words(isogloss: Isogloss, first: Hull, second: Hull, line: AnyLine) {
  require first.is_around(isogloss.positions(:first)), second.is_around(isogloss.positions(:second))

  spec opposite = AnyLine { a: -line.a, b: -line.b, c: -line.c - 1 }
  claim if hull.is_all_above(line, first.corners) and hull.is_all_above(opposite, second.corners) {
    boundary.is_perfect(line, isogloss.replies)
  }
}
