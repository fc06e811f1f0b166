import ./survey

const villages = 8

// A thing's words lie in bands along a row of villages, where so few lines are possible that many
// pairs tie. `place` says where its column goes when they're rearranged.
data DrawnThing { starts: [Place; 2], silent: Place?, place: u8 }
type Place = Int where 0 <= it <= villages

fn DrawnThing.answer(self, village: Int) -> Text {
  if @silent == village { "" } else { "w{@starts.count(start => start <= village)}" }
}

// The titles in each group, when the survey has the things' columns in this order.
fn grouped_words(things: [DrawnThing], order: [Int], threshold: Percent) -> List<List<Text>> {
  var text = "village,x,y,{order.map(index => "thing{index}").join(",")}\n"
  for village in 0..villages {
    text.add("V,{village},0,{order.map(index => things[index].answer(village)).join(",")}\n")
  }

  atlas = Atlas.of(survey.parse(text), threshold)
  atlas.groups
    .map(group => group.members.map(member => atlas.isoglosses[member].title()).sorted())
    .sorted()
}

test "the order of the columns never changes which words are grouped" (
  things: [DrawnThing; 6],
  threshold: Percent,
) {
  order = List.filled_by(things.size, index => index)
  groups = grouped_words(things, order, threshold)
  expect grouped_words(things, order.reversed(), threshold) == groups
  expect grouped_words(things, order.sorted_by(index => things[index].place), threshold) == groups
}
