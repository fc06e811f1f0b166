// Turns a survey's questions into isoglosses: boundaries with the words on each side of them.
import ./boundary { Boundary, Reply }
import ./hull { Hull }
import ./survey { Question, Village }
import ./sweep { Side }

pub data Isogloss {
  question: Question,
  word: Text,
  rival: Text?,          // This is none if `word` stands against several others.
  replies: List<Reply>,  // There's one for each village.
  boundary: Boundary,
}

// Two words share one isogloss. Of three or more, each has its own, against all the others.
pub fn isoglosses_of(question: Question, villages: [Village]) -> List<Isogloss> {
  match question.words() {
    [] | [_] => []
    [word, rival] => [isogloss_of(question, villages, word, rival)]
    words => words.map(word => isogloss_of(question, villages, word, none))
  }
}

fn isogloss_of(question: Question, villages: [Village], word: Str, rival: Str?) -> Isogloss {
  replies = List.filled_by(villages.size, index => Reply {
    at: villages[index].at,
    side: question.answers[index].map(said => if said == word { Side.first } else { Side.second }),
  })

  Isogloss { question, word, rival, replies, boundary: boundary.best_boundary(replies) }
}

pub fn Isogloss.label(self, side: Side) -> Str {
  match side {
    :first => @word
    :second => @rival else "other words"
  }
}

pub fn Isogloss.title(self) -> Text { "{@question.thing}: {@label(:first)} / {@label(:second)}" }

// The hull of the villages that use one of the two words, wherever the line puts them.
pub fn Isogloss.hull(self, side: Side) -> Hull {
  Hull.of(@replies.filter(reply => reply.side == side).map(reply => reply.at))
}

// The side of the line that each village is on, or none for one that gave no answer.
pub fn Isogloss.sides(self) -> List<Side?> {
  @replies.map(reply => reply.side.map(_ => boundary.side_of(@boundary.line, reply.at)))
}

// The side that has every village that answered, if the line doesn't run between them.
pub fn Isogloss.only_side(self) -> Side? {
  sides = @sides()
  if not sides.has(:second) { :first } else if not sides.has(:first) { :second } else { none }
}
