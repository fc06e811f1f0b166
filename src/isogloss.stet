// Turns a survey's questions into isoglosses: boundaries with the words on each side of them.
import ./boundary { Boundary, Reply }
import ./contrast { Contrast, Stance }
import ./geometry { AnyLine, Point }
import ./hull { Hull }
import ./survey { Answer, Question, Village }
import ./sweep { Side }

pub type Isogloss {
  pub readonly question: Question,
  pub readonly contrast: Contrast,
  pub readonly replies: List<Reply>,  // There's one for each village.
  pub readonly boundary: Boundary,
}
  claim @boundary.exceptions.is_empty() == boundary.has_perfect_division(@replies)

// Whether a village counts for one side, and a line has it on the other. The first side is above.
pub spec fn is_misplaced(
  village: Village,
  answer: Answer?,
  contrast: Contrast,
  line: AnyLine,
) -> Bool {
  contrast.counts_for(if line.has_above(village.at) { :second } else { :first }, answer)
}

// The indexes of the villages that `line` would make exceptions, going by the answers themselves.
pub spec fn Isogloss.misplaced_by(self, line: AnyLine, villages: [Village]) -> [Int] {
  range_list(0, min(villages.size, @question.answers.size))
    .filter(i => is_misplaced(villages[i], @question.answers[i], @contrast, line))
}

// A village's reply has the side that it counts for, and none if it counts for neither.
pub spec fn Isogloss.has_replies_of(self, villages: [Village]) -> Bool {
  @replies.size == villages.size
    and @question.answers.size == villages.size
    and every i, reply in @replies {
      reply.at == villages[i].at
        and (reply.side == :first) == @contrast.counts_for(:first, @question.answers[i])
        and (reply.side == :second) == @contrast.counts_for(:second, @question.answers[i])
    }
}

// Whether the village with this index counts for one side or the other.
pub spec fn Isogloss.counts(self, village: Int) -> Bool {
  @question.answers.get(village) is some(answer)
    and (@contrast.counts_for(:first, answer) or @contrast.counts_for(:second, answer))
}

// The exceptions are just the misplaced villages, no line has fewer, and nobody who counts is on
// it.
pub spec fn Isogloss.has_best_line(self, villages: [Village]) -> Bool {
  line = @boundary.line
  @boundary.exceptions == @misplaced_by(line.as_any(), villages)
    and (every other: AnyLine {
      @boundary.exceptions.size <= @misplaced_by(other, villages).size
    })
    and every i, village in villages {
      if @counts(i) { line.a * village.at.x + line.b * village.at.y != line.c }
    }
}

pub spec fn Isogloss.is_right_for(self, villages: [Village]) -> Bool {
  @has_replies_of(villages) and @has_best_line(villages)
}

// Somebody said the word and somebody said another. Those who said it count for the first side,
// and all the others for the second. If a rival is named, they all said that.
pub spec fn Isogloss.has_right_words(self) -> Bool {
  @contrast.words is [word]
    and (any answer in @question.answers { answer is some(given) and given.cell == word })
    and (any answer in @question.answers { answer is some(given) and given.cell != word })
    and every answer in @question.answers {
      if answer is some(given) {
        @contrast.counts_for(if given.cell == word { :first } else { :second }, answer)
          and (given.cell == word
            or @contrast.against.is_empty()
            or @contrast.against == [given.cell])
      }
    }
}

pub spec fn has_two_words(question: Question) -> Bool {
  any one in question.answers {
    any other in question.answers { one is some(a) and other is some(b) and a.cell != b.cell }
  }
}

// Whether each word that was given for a thing is named by one of the isoglosses.
pub spec fn covers_words(isoglosses: [Isogloss], question: Question) -> Bool {
  every answer in question.answers {
    if answer is some(given) {
      any each in isoglosses {
        each.question == question
          and (each.contrast.words == [given.cell] or each.contrast.against == [given.cell])
      }
    }
  }
}

// Two words share one isogloss. Of three or more, each has its own, against all the others.
pub fn isoglosses_of(question: Question, villages: [Village]) -> List<Isogloss> {
  require question.answers.size == villages.size
  proved require question.has_single_words()
  claim never panics
  claim every each in result {
    each.question == question and each.is_right_for(villages) and each.has_right_words()
  }

  claim if has_two_words(question) { covers_words(result, question) } else { result.is_empty() }

  // No word gets two boundaries.
  claim every j, later in result {
    every earlier in result[..j] {
      earlier.contrast.words != later.contrast.words
        and earlier.contrast.against.is_empty()
        and later.contrast.against.is_empty()
    }
  }

  match question.words() {
    [] | [_] => []
    [word, rival] => [for_word(question, villages, word, [rival])]
    words => words.map(word => for_word(question, villages, word, []))
  }
}

fn for_word(question: Question, villages: [Village], word: Text, against: List<Text>) -> Isogloss {
  proved require question.answers.size == villages.size, question.has_single_words()
  proved require question.has_word(word), has_two_words(question)
  proved require against.is_empty()
    or (against is [rival] and rival != word and every answer in question.answers {
      if answer is some(given) { given.cell == word or given.cell == rival }
    })

  claim result.question == question
  claim result.contrast.words == [word] and result.contrast.against == against
  claim result.is_right_for(villages) and result.has_right_words()

  isogloss_of(question, villages, Contrast { words: [word], against })
}

pub fn isogloss_of(question: Question, villages: [Village], take contrast: Contrast) -> Isogloss {
  proved require question.answers.size == villages.size
  proved require any answer in question.answers { contrast.counts_for(:first, answer) }
  claim never panics
  claim result.question == question and result.contrast == contrast
  claim result.has_replies_of(villages)
  claim result.has_best_line(villages)

  replies = List.filled_by(villages.size, index => Reply {
    at: villages[index].at,
    side: contrast.side_for(question.answers[index]),
  })

  Isogloss { question, contrast, replies, boundary: boundary.best_boundary(replies) }
}

pub fn Isogloss.label(self, side: Side) -> Text { @contrast.label(side) }

pub fn Isogloss.title(self) -> Text { "{@question.thing}: {@label(:first)} / {@label(:second)}" }

// Whether a village answered, but counts for neither side.
pub fn Isogloss.is_set_aside(self, village: Int) -> Bool {
  @replies[village].side is none and @question.answers[village] is not none
}

pub fn Isogloss.has_set_aside(self) -> Bool {
  for village in 0..@replies.size {
    if @is_set_aside(village) { return true }
  }

  false
}

// The indexes of the villages whose answers have this stance, in order.
pub fn Isogloss.villages_with(self, stance: Stance) -> List<Int> {
  claim result == range_list(0, @question.answers.size)
    .filter(i => @question.answers[i] is some(given) and @contrast.stance_of(given) == stance)

  List
    .filled_by(@question.answers.size, index => index)
    .filter(
      index => @question.answers[index] is some(given) and @contrast.stance_of(given) == stance
    )
}

// Where the villages that count for a side are, wherever the line puts them.
pub spec fn Isogloss.positions(self, side: Side) -> [Point] {
  @replies.filter(reply => reply.side == side).map(reply => reply.at)
}

// The hulls to show, which are the first side's and then the second's.
pub fn Isogloss.overlapping_hulls(self) -> [Hull; 2]? {
  claim (result is none) == boundary.has_perfect_division(@replies)
  claim if result is some(hulls) {
    hulls[0].is_around(@positions(:first))
      and hulls[1].is_around(@positions(:second))
      and hulls[0].overlaps(hulls[1])
  }

  if @boundary.exceptions.is_empty() { return none }

  (first, second) = (@hull(:first), @hull(:second))
  prove every line: AnyLine {
    not hull.is_all_above(line, first.corners)
      or any corner in second.corners { line.has_above(corner) }
  } by {
    parted_hulls_part_the_sides(self, first, second, line)
  }

  [first, second]
}

fn Isogloss.hull(self, side: Side) -> Hull {
  claim result.is_around(@positions(side))

  Hull.of(@replies.filter(reply => reply.side == side).map(reply => reply.at))
}

// How the line that's reported splits the villages that count, whatever they said.
pub spec fn Isogloss.split(self, villages: [Village]) -> List<Side?> {
  range_list(0, min(villages.size, @question.answers.size)).map(i => {
    side: Side = if @boundary.line.as_any().has_above(villages[i].at) { :first } else { :second }
    if @counts(i) { some(side) } else { none }
  })
}

// The side of the line that each village is on, or none for one that doesn't count.
pub fn Isogloss.sides(self) -> List<Side?> {
  claim result.size == @replies.size
  claim every villages: List<Village> {
    if @has_replies_of(villages) { result == @split(villages) }
  }

  @replies.map(reply => reply.side.map(_ => boundary.side_of(@boundary.line, reply.at)))
}

// The side that has every village that counts, if the line doesn't run between them.
pub fn Isogloss.only_side(self) -> Side? {
  claim if result is some(only) {
    every side in @sides() { side is none or side == only }
  } else {
    @sides().has(:first) and @sides().has(:second)
  }

  sides = @sides()
  if not sides.has(:second) { :first } else if not sides.has(:first) { :second } else { none }
}

// Blanking the answer of a village that's set aside changes nothing that the line, the hulls or the
// groups are made from.
pub proof fn blanking_moves_nothing(
  question: Question,
  blanked: Question,
  village: Int,
  villages: [Village],
  contrast: Contrast,
) {
  require question.answers.size == villages.size, blanked.answers.size == villages.size
  require every i, answer in question.answers {
    if i == village {
      blanked.answers[i] is none
        and not contrast.counts_for(:first, answer)
        and not contrast.counts_for(:second, answer)
    } else {
      blanked.answers[i] == answer
    }
  }

  require any answer in question.answers { contrast.counts_for(:first, answer) }
  claim if isogloss_of(question, villages, contrast) returns with_it {
    if isogloss_of(blanked, villages, contrast) returns without_it {
      with_it.replies == without_it.replies and with_it.boundary == without_it.boundary
    }
  }
}

// Every village that answered is on a side of the line or set aside for one reason, and no other
// village is. So the report's figures add up to the number that answered.
pub proof fn each_answer_is_counted_once(isogloss: Isogloss, villages: [Village]) {
  require isogloss.has_replies_of(villages)

  spec sides = isogloss.sides()
  spec both = isogloss.villages_with(:on_both)
  spec neither = isogloss.villages_with(:on_neither)
  claim every i, answer in isogloss.question.answers {
    places = [sides[i] is not none, both.has(i), neither.has(i)]
    places.count(is_there => is_there) == if answer is none { 0 } else { 1 }
  }

  claim sides.count(side => side == :first)
      + sides.count(side => side == :second)
      + both.size
      + neither.size
    == isogloss.question.answers.count(answer => answer is not none)
}

proof fn parted_hulls_part_the_sides(isogloss: Isogloss, first: Hull, second: Hull, line: AnyLine) {
  require first.is_around(isogloss.positions(:first)), second.is_around(isogloss.positions(:second))

  spec opposite = AnyLine { a: -line.a, b: -line.b, c: -line.c - 1 }
  claim if hull.is_all_above(line, first.corners) and hull.is_all_above(opposite, second.corners) {
    boundary.is_perfect(line, isogloss.replies)
  }
}
