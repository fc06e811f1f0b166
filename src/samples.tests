// Inputs that several modules' tests share, and a slow model to judge them by.
import ./atlas { Atlas }
import ./geometry { Point }
import ./survey
import ./sweep { Side, Vote }
import ./word_list

type Small = Int where 0 <= it <= 4

// A place on a grid so small that generated villages are often in a row or at the same position.
pub data Cell { x: Small, y: Small }

pub fn Cell.point(self) -> Point { Point { x: @x, y: @y } }

// Stretches the small grid over nearly the whole range, and skews it by amounts that a float would
// lose. Straight lines stay straight, so the fewest exceptions stay the same.
pub fn Cell.far_point(self) -> Point {
  Point {
    x: (@x - 2) * 499_999_999_999_999_989 + @y,
    y: (@y - 2) * 499_999_999_999_999_993 - 3 * @x,
  }
}

// The same, but squeezed so that all the villages are very nearly in one row.
pub fn Cell.thin_point(self) -> Point {
  along = (@x + @y - 4) * 249_999_999_999_999_997
  Point { x: along + @x, y: along }
}

pub fn points(pairs: [(Int, Int)]) -> List<Point> { pairs.map(((x, y)) => Point { x, y }) }

pub fn votes_of(first: [(Int, Int)], second: [(Int, Int)]) -> List<Vote> {
  points(first).map(at => Vote { at, side: :first })
    + points(second).map(at => Vote { at, side: :second })
}

// The fewest exceptions, and the largest smaller side of any line that has that few.
pub data Best { exceptions: Int, smaller_side: Int }

// Two villages of the small grid are at most 4 apart each way, so coefficients of up to 8 give a
// slope between any two slopes at which villages line up.
pub fn try_every_line(villages: [(Cell, Side)]) -> Best {
  var outcomes = List<Best>()
  for a in -8..=8 {
    for b in -8..=8 {
      for (edge, _) in villages {
        c = a * edge.x + b * edge.y
        above = villages.count(((cell, _)) => a * cell.x + b * cell.y > c)
        wrong = villages.count(((cell, side)) => (a * cell.x + b * cell.y > c) != (side == :first))
        outcomes.push(Best {
          exceptions: min(wrong, villages.size - wrong),
          smaller_side: min(above, villages.size - above),
        })
      }
    }
  }

  outcomes.min_by(outcome => (outcome.exceptions, -outcome.smaller_side))
    else panic("there's a village")
}

type Word = beck | brook | burn
type Position = small(Cell) | far(Cell) | thin(Cell) | anywhere(Point)
data SampleVillage { position: Position, answers: [Word?; 3] }

// A survey of three things, with at least one village.
pub data Sample { one: SampleVillage, others: List<SampleVillage> }

pub fn Sample.rows(self) -> List<Text> {
  var rows = List<Text>()
  for index, village in @others + [@one] {
    at = match village.position {
      :small(cell) => cell.point()
      :far(cell) => cell.far_point()
      :thin(cell) => cell.thin_point()
      :anywhere(point) => point
    }

    answers = village.answers.map(answer => answer?.name else "")
    rows.push("V{index},{at.x},{at.y},{answers.join(",")}")
  }

  rows
}

pub fn atlas_of(rows: [Text]) -> Atlas {
  Atlas.of(survey.parse("village,x,y,one,two,three\n{rows.join("\n")}"), 80)
}

// The atlas of one thing, with one listed boundary: beck or bek against brook.
pub fn listed_atlas_of(rows: [Text]) -> Atlas {
  parted = survey.parse("village,x,y,stream\n{rows.join("\n")}", :between_words)
  Atlas.of_list(parted, word_list.parse("thing,words,against\nstream,beck/bek,brook", parted), 80)
}
