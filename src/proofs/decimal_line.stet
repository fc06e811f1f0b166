// Why adding places always comes to an end.
part of decimal_line

// With that many places, even half a height of 1 outweighs what rounding m and k can add up to.
proof fn enough_places_will_do(decimal: DecimalLine, line: Line, point: Point) {
  require decimal.is_rounding_of(line), line.height(point) != 0, decimal.places == enough_places
  claim decimal.is_true_at(line, point)

  spec one = 10_000_000_000_000_000_000_000_000_000_000_000_000
  prove big.power(10, 37) == one

  (across_factor, along_factor) = if decimal.is_steep { (line.a, line.b) } else { (line.b, line.a) }
  along = if decimal.is_steep { point.y } else { point.x }
  spec slope_error = decimal.slope.value() * across_factor + along_factor * one
  spec intercept_error = decimal.intercept.value() * across_factor - line.c * one
  spec exact = line.a * point.x + line.b * point.y - line.c
  prove slope_error.abs() <= 2 * max_coordinate and intercept_error.abs() <= 2 * max_coordinate
  product_is_small(slope_error, along)
  prove across_factor.abs() * decimal.height(point)
    == one * exact - slope_error * along - intercept_error
}

proof fn product_is_small(error: Int, coordinate: Int) {
  require -2 * max_coordinate <= error <= 2 * max_coordinate
  require -max_coordinate <= coordinate <= max_coordinate
  claim (error * coordinate).abs() <= 2 * max_coordinate * max_coordinate
}
