import ./samples { Sample }

test "any survey can be reported, whatever the order of its rows" (sample: Sample) {
  rows = sample.rows()
  forward = text(samples.atlas_of(rows), with_maps: true)
  backward = text(samples.atlas_of(rows.reversed()), with_maps: true)

  // Only the lists of exceptions follow the survey's order.
  expect forward.lines().sorted() == backward.lines().sorted()
}

test "a village that answers nothing changes only the totals" (
  sample: Sample,
  silent: samples.Cell,
) {
  rows = sample.rows()
  before = text(samples.atlas_of(rows), with_maps: false)
  after = text(samples.atlas_of(rows + ["Quiet,{silent.x},{silent.y},,,"]), with_maps: false)
  expect after.replace(" of {village_count(rows.size + 1)} ", " of {village_count(rows.size)} ")
    == before
}

test "every mark for no answer gives the same report as a blank" (sample: Sample) {
  mark = each("-", "?", "NA", "N/A", "n/a", "\u{2013}", "\u{2014}", "\u{2212}")
  rows = sample.rows()
  marked = rows.map(
    row => row.split(',').map(cell => if cell.is_empty() { " {mark} " } else { "{cell}" }).join(",")
  )
  expect text(samples.atlas_of(marked), with_maps: true)
    == text(samples.atlas_of(rows), with_maps: true)
}
