// Lines as y = mx + k or x = my + k, with m and k in decimals. These are only for writing.
import big { Integer }
import ./geometry { Point }
import ./line { Line, Relation }

const usual_places = 3

// m and k are counted in units of the last place, which can outgrow an i128.
pub type DecimalLine {
  is_steep: Bool,     // Whether it's x = my + k.
  is_backward: Bool,  // Whether "above" is where the left of the equation is less than the right.
  places: Size,
  slope: Integer,
  intercept: Integer,
}

// Rounding moves a line, so this takes more than the usual places if one of the points would end up
// on the line or across it.
pub fn DecimalLine.of(line: Line, points: [Point]) -> DecimalLine {
  require line.a != 0 or line.b != 0
  require points.all(point => line.height(point) != 0)

  var places: Size = usual_places
  loop {
    candidate = DecimalLine.rounded(line, places)
    if candidate.has_same_sides(line, points) { return candidate }
    places += 1
  }
}

fn DecimalLine.has_same_sides(self, line: Line, points: [Point]) -> Bool {
  one = units_in_one(@places)
  points.all(point => {
    (left, right) = if @is_steep { (point.x, point.y) } else { (point.y, point.x) }
    order = one.mul_int(left).compare(@slope.mul_int(right).add(@intercept))
    (if @is_backward { -order } else { order }) == line.height(point).sign()
  })
}

fn DecimalLine.rounded(line: Line, places: Size) -> DecimalLine {
  require line.a != 0 or line.b != 0

  is_steep = line.a.abs() > line.b.abs()
  (left, right) = if is_steep { (line.a, line.b) } else { (line.b, line.a) }
  DecimalLine {
    is_steep,
    is_backward: left < 0,
    places,
    slope: quotient(-right, left, places),
    intercept: quotient(line.c, left, places),
  }
}

fn quotient(dividend: i128, divisor: Int, places: Size) -> Integer {
  require divisor != 0

  units = Integer.from_i128(dividend).mul(units_in_one(places))
  units.div_rounded(Integer.from_int(divisor), :half_up) else panic("the divisor isn't 0")
}

fn units_in_one(places: Size) -> Integer { Integer.from_int(10).pow(places) }

// Writes the line or one of its sides, as in "y > 0.333x + 2".
pub fn DecimalLine.text(self, relation: Relation) -> Text {
  (left, name) = if @is_steep { ("x", "y") } else { ("y", "x") }
  sign = if @is_backward { relation.mirrored } else { relation.sign }
  right = if @slope.is_zero() {
    number(@intercept, @places)
  } else if @intercept.is_zero() {
    @first_term(name)
  } else {
    operator = if @intercept.negative { "-" } else { "+" }
    "{@first_term(name)} {operator} {number(@intercept.abs(), @places)}"
  }

  "{left} {sign} {right}"
}

fn DecimalLine.first_term(self, name: Str) -> Text {
  factor = number(@slope, @places)
  match factor {
    "1" => "{name}"
    "-1" => "-{name}"
    else => "{factor}{name}"
  }
}

fn number(units: Integer, places: Size) -> Text {
  digits = units.magnitude.decimal().pad_start(places + 1, '0')
  point = digits.size - places
  sign = if units.negative { "-" } else { "" }
  "{sign}{digits[..point]}.{digits[point..]}".without_trailing_zeros()
}
