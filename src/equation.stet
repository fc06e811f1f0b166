// A boundary's line, as the report and the captions write it.
import ./decimal_line { DecimalLine }
import ./isogloss { Isogloss }
import ./line { Line, Relation }

pub type Notation = whole_numbers | decimals

pub type Equation = exact(Line) | rounded(DecimalLine)

pub fn Equation.of(isogloss: Isogloss, notation: Notation) -> Equation {
  // However it's written, it's the line that was found, and no village that counts changes sides.
  // At each of them, whoever plots it gets the line on the map, to within half a unit.
  claim match result {
    :exact(same) => notation == :whole_numbers and same == isogloss.boundary.line
    :rounded(decimal) => notation == :decimals
      and decimal.is_rounding_of(isogloss.boundary.line)
      and every reply in isogloss.replies {
        if reply.side is not none { decimal.is_true_at(isogloss.boundary.line, reply.at) }
      }
  }

  // Only a village that counts can add to the three places.
  claim if result is :rounded(decimal) {
    found = isogloss.boundary.line
    decimal.places >= 3 and every fewer in 3..decimal.places {
      any reply in isogloss.replies {
        reply.side is not none and not DecimalLine.rounded(found, fewer).is_true_at(found, reply.at)
      }
    }
  }

  line = isogloss.boundary.line
  match notation {
    :whole_numbers => :exact(line)
    :decimals => {
      counted = isogloss.replies.filter(reply => reply.side is not none).map(reply => reply.at)
      :rounded(DecimalLine.of(line, counted))
    }
  }
}

pub fn Equation.text(self, relation: Relation) -> Text {
  match self {
    :exact(line) => line.text(relation)
    :rounded(line) => line.text(relation)
  }
}
