// The key below a map, which says what its marks mean. Sizes are in pixels.
import markup
import ../lettering
import ./colors { gray, ink }
import ./labels { font_size }
import ./view { map_size }

const row_height = 16

// How far the first row's baseline is below the map, and what the key needs besides its rows.
const first_baseline = 20
const spare_height = 12

// The rest of a wrapped label is indented past its symbol.
const symbol_width = 14

// These stand for the marks of the same names on the map.
pub type Symbol = dot(color: Text) | hollow_dot | ring | square

pub data Entry { symbol: Symbol, label: Text }

pub type Key { rows: List<Row> }
data Row { indent: Int, text: Html }

pub fn Key.new() -> Key { Key { rows: [] } }

// Puts short entries side by side.
pub fn Key.add_row(edit self, entries: [Entry]) {
  // The space keeps an entry apart from the one before it. At the start of a row, SVG ignores it.
  spaced: List<Html> = entries.map(entry => " {entry.symbol.drawing()} {entry.label}")
  @rows.push(Row { indent: 0, text: "{spaced}" })
}

// Gives an entry as many rows as its whole label takes.
pub fn Key.add_wrapped(edit self, entry: Entry) {
  for index, words in lettering.wrapped(entry.label, font_size, F64(map_size - symbol_width)) {
    if index == 0 {
      @add_row([Entry { symbol: entry.symbol, label: words }])
    } else {
      @rows.push(Row { indent: symbol_width, text: "{words}" })
    }
  }
}

pub fn Key.height(self) -> Int { spare_height + @rows.size * row_height }

pub fn Key.drawing(self, map_height: Int) -> List<Html> {
  var drawn = List<Html>()
  for index, row in @rows {
    y = map_height + first_baseline + index * row_height
    drawn.push("<text x='{row.indent}' y='{y}' fill='{ink}'>{row.text}</text>\n")
  }

  drawn
}

fn Symbol.drawing(self) -> Html {
  match self {
    :dot(color) => "<tspan fill='{color}'>●</tspan>"
    :hollow_dot => "○"
    :ring => "◎"
    :square => "<tspan fill='{gray}'>■</tspan>"
  }
}
