import ./contrast { Contrast }
import ./survey

const villages = 8

// A thing's words lie in bands along a row of villages, where so few lines are possible that many
// pairs tie. `place` says where its column goes when they're rearranged.
data DrawnThing { starts: [Place; 2], silent: Place?, place: u8 }
type Place = Int where 0 <= it <= villages

fn DrawnThing.answer(self, village: Int) -> Text {
  if @silent == village { "" } else { "w{@starts.count(start => start <= village)}" }
}

// The titles in each group, when the survey has the things' columns in this order.
fn grouped_words(things: [DrawnThing], order: [Int], threshold: Percent) -> List<List<Text>> {
  var text = "village,x,y,{order.map(index => "thing{index}").join(",")}\n"
  for village in 0..villages {
    text.add("V,{village},0,{order.map(index => things[index].answer(village)).join(",")}\n")
  }

  atlas = Atlas.of(survey.parse(text), threshold)
  atlas.groups
    .map(group => group.members.map(member => atlas.isoglosses[member].title()).sorted())
    .sorted()
}

test "the order of the columns never changes which words are grouped" (
  things: [DrawnThing; 6],
  threshold: Percent,
) {
  order = List.filled_by(things.size, index => index)
  groups = grouped_words(things, order, threshold)
  expect grouped_words(things, order.reversed(), threshold) == groups
  expect grouped_words(things, order.sorted_by(index => things[index].place), threshold) == groups
}

// The contrasts in each group, for a row of villages with these answers and a list with these rows.
fn grouped_contrasts(answers: [Text], rows: [Text], threshold: Percent) -> List<List<Text>> {
  var text = "village,x,y,stream\n"
  for x, answer in answers { text.add("V,{x},0,{answer}\n") }
  parted = survey.parse(text, :between_words)
  choices = word_list.parse("thing,words,against\n{rows.join("\n")}", parted)
  atlas = Atlas.of_list(parted, choices, threshold)
  atlas.groups
    .map(group => group.members.map(member => written(atlas.isoglosses[member].contrast)).sorted())
    .sorted()
}

fn written(contrast: Contrast) -> Text { "{contrast.words.join("/")},{contrast.against.join("/")}" }

// Three lines that fan out, so that the outer two tie for the middle one, which is "m,n". The
// arguments are the words on each side of the outer two.
fn fan(west: (Str, Str), east: (Str, Str)) -> List<Text> {
  List.filled_by(
    10,
    x => [
      if x < 4 { west.0 } else { west.1 },
      if x < 5 { "m" } else { "n" },
      if x < 6 { east.0 } else { east.1 },
    ].join("/"),
  )
}

test "a tie goes by the first label, then the second, and then the words themselves" {
  (winner, loser) = each(
    (("a", "z"), ("b", "y")),
    (("a !", "z"), ("a/b", "y")),
    (("a/b", "y !"), ("a + b", "y/z")),
    (("a/b", "y + z"), ("a + b", "y/z")),
  )
  answers = if each(true, false) { fan(winner, loser) } else { fan(loser, winner) }
  rows: List<Text> = ["stream,{winner.0},{winner.1}", "stream,m,n", "stream,{loser.0},{loser.1}"]
  expected: List<List<Text>> = [["{winner.0},{winner.1}", "m,n"]]
  expect grouped_contrasts(answers, rows, 80) == expected
  expect grouped_contrasts(answers, rows.reversed(), 80) == expected
}

// Tries every three lines across the row of villages. No two of the list's rows have the same
// words, but all have the same labels.
test "the order of a list's rows never changes what's grouped" {
  starts = [each(1..villages), each(1..villages), each(1..villages)]
  west: List<Text> = ["a/b + c", "a + b/c", "a + b + c"]
  east: List<Text> = ["x/y + z", "x + y/z", "x + y + z"]
  answers = List.filled_by(villages, x => {
    List.filled_by(3, row => if x < starts[row] { west[row] } else { east[row] }).join("/")
  })

  rows = List.filled_by(3, row => "stream,{west[row]},{east[row]}")
  for threshold in [50, 70] {
    groups = grouped_contrasts(answers, rows, threshold)
    expect grouped_contrasts(answers, rows.reversed(), threshold) == groups
    expect grouped_contrasts(answers, rows[1..] + rows[..1], threshold) == groups
  }
}
