// How much room text needs in an SVG. The viewer chooses the font, so these widths are generous
// enough for DejaVu Sans, which is among the widest sans-serif ones.
import unicode
import unicode/wrapping

// In multiples of the font's size.
fn char_width(char: Char) -> F64 {
  match char {
    ' ' | 'f' | 'i' | 'j' | 'l' | 'r' | 't' | 'I' | ',' | '-' | '.' | '/' | ':' => 0.45
    'm' | 'w' | 'M' | 'W' | '%' | '@' => 1.05
    'a'..='z' | '0'..='9' => 0.65
    '!'..='~' => 0.85
    _ if unicode.char_width(char) == 0 => 0.0
    'æ' | 'ω' | 'ж' | 'м' | 'ф' | 'ш' | 'щ' | 'ы' | 'ю' | '…' => 1.05
    // The last are Hebrew.
    'ß'..='ö' | 'ø'..='ÿ' | 'ά'..='ψ' | 'а'..='я' | '\u{5d0}'..='\u{5ea}' => 0.75
    'Ǆ' | 'ǅ' | 'Ǳ' | 'ǲ' => 1.45
    '\u{a0}'..='\u{7ff}' => 1.25  // These include Arabic, and the phonetic letters.
    '\u{3040}'..='\u{9fff}' | '\u{ac00}'..='\u{d7a3}' => 1.05  // Chinese, Japanese and Korean.
    else => 1.8
  }
}

// In pixels, as the font's size is.
pub fn width(text: Str, font_size: Int) -> F64 {
  var total = 0.0
  for char in text.chars { total += char_width(char) }
  total * F64(font_size)
}

// Breaks text into rows that fit: at its spaces, and inside a word that's too long for a row.
pub fn wrapped(text: Str, font_size: Int, room: F64) -> List<Text> {
  var rows = List<Text>()
  for spaced in wrapping.at_spaces(text, room, word => width(word, font_size)) {
    var row = ""
    for letter in unicode.graphemes(spaced) {
      if not row.is_empty() and width(row + letter, font_size) > room {
        rows.push(replace(edit row, ""))
      }

      row.add(letter)
    }

    rows.push(row)
  }

  rows
}
