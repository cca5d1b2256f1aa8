// Crystallographers write a minus sign as a bar over its digit.

pub data Glyph { text: Text, is_barred: Bool }

pub fn glyphs(symbol: Str) -> List<Glyph> {
  // Indices are spaced out when one has two digits, and then a bar runs to the end of its index.
  is_spaced = symbol.has(' ')
  var found = List<Glyph>()
  var is_barred = false
  for letter in symbol.chars {
    if letter is ' ' | ')' { is_barred = false }
    if letter != '-' { found.push(Glyph { text: "{letter}", is_barred }) }
    is_barred = letter == '-' or (is_barred and is_spaced)
  }

  found
}

expect glyphs("1-10").map(it => it.is_barred) == [false, true, false]
expect glyphs("-11 1").map(it => it.is_barred) == [true, true, false, false]

// A family's indices go in braces, and a single face's in parentheses.
pub view Indices(symbol: Str, is_face: Bool = false) {
  <span class="indices" role="img" aria-label={symbol}>
    if is_face { "(" } else { "\{" }
    for i, glyph in glyphs(symbol) key i {
      <span class.barred={glyph.is_barred}>{glyph.text}</span>
    }
    if is_face { ")" } else { "}" }
  </span>
}

// The same for an SVG, centered on a point.
pub view FaceLabel(symbol: Str, x: F64, y: F64, size: F64) {
  <text
    class="face-label"
    x={x.round_to(2)}
    y={y.round_to(2)}
    font-size={size}
    dy="0.35em"
    text-anchor="middle"
  >
    for i, glyph in glyphs(symbol) key i {
      <tspan class.barred={glyph.is_barred}>{glyph.text}</tspan>
    }
  </text>
}
