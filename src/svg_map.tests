import ./samples { Sample, atlas_of }

test "a line is drawn where it runs, with north up" {
  image = sheet(atlas_of(["A,0,0,beck,,", "B,10,10,beck,,", "C,10,0,brook,,"]))
  expect image.contains(`<circle cx="21.8" cy="458.2"`)
  expect image.contains(`<line x1="218.2" y1="480.0" x2="480.0" y2="218.2"`)
}

test "names can't add markup" {
  image = sheet(atlas_of(["<script>,0,0,a&b,,", "B,1,0,</svg>,,"]))
  expect not image.contains("<script>")
  expect image.contains("a&amp;b")
  expect image.count("</svg>") == 1
}

test "every exception is ringed, and hulls are drawn only if there are some" (sample: Sample) {
  atlas = atlas_of(sample.rows())
  image = sheet(atlas)
  counts = atlas.isoglosses.map(each => each.boundary.exceptions.size)
  expect image.count("stroke-width='1.8'") == counts.sum()
  expect image.count("<path ") == 3 * counts.count(count => count > 0)
  expect image.count("<line ") == 2 * atlas.isoglosses.count(each => each.only_side() is none)
}

test "a set-aside village has a square, and the key explains just the marks that are used" {
  counted: List<Text> = ["A,0,0,beck/bek", "B,10,10,brook"]
  answer = each("gill", "brook / bek")
  image = sheet(samples.listed_atlas_of(counted + ["C,10,0,{answer}"]))
  expect image.contains(`transform="translate(458.2 458.2)"`)
  expect image.count("<title>C (10, 0): {answer}</title></rect>") == 1
  expect image.contains("■</tspan> set aside") and not image.contains("no answer")

  silent = sheet(samples.listed_atlas_of(counted + ["C,10,0,?/-"]))
  expect silent.contains("○ no answer") and not silent.contains("set aside")
}

test "the key has each side's whole label, after its dot" {
  image = sheet(atlas_of(["Ash,0,0,I have not seen him,,", "Elm,4,0,I have not seen he,,"]))
  expect image.contains("<tspan fill='#0072b2'>●</tspan> I have not seen he</text>")
  expect image.contains("<tspan fill='#d55e00'>●</tspan> I have not seen him</text>")
}

// The sheet for a row of villages, with an exception of this name near the middle.
fn sheet_naming(name: Str, x: Int) -> Text {
  sheet(atlas_of(["A,0,0,a,,", "{name},{x},0,b,,", "B,60,0,a,,", "C,61,0,a,,", "D,100,0,b,,"]))
}

test "the columns are widened only for a name that may not fit" {
  x = each(49, 51)
  expect sheet_naming("Newton-le-Willows", x).contains(`viewBox="0 0 1040 `)
  expect sheet_naming("W".repeat(24), x).contains(`viewBox="0 0 11`)
}

test "an ordinary title doesn't widen the columns, in any of several scripts" {
  (word, rival) = each(
    ("малый ручей", "быстрая речка"),
    ("μικρό ρυάκι", "μεγάλο ποτάμι"),
    ("小さな川の流れ", "山の中の小さな谷川"),
  )
  expect sheet(atlas_of(["A,0,0,{word},,", "B,1,0,{rival},,"])).contains(`viewBox="0 0 1040 `)
}
