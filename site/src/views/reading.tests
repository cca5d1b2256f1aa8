// Reads SVG's attributes back, for the tests of other files.
import test_tabs { BrowserTab, css }
import vectors { vec2 }
import ../paper/polygon { V2 }

// The points in an attribute such as `points` or `d`.
pub fn points_of(tab: BrowserTab, selector: Str, name: Str) -> List<V2> {
  text = tab.attribute(css(selector), name) else panic("{selector} has no {name}")
  text.replace("M", " ").replace("L", " ").words().list().map(pair => {
    (x, y) = pair.cut(',')
    vec2(number_in(x), number_in(y else panic("a point has two numbers")))
  })
}

// The lines of a path that has to be made of separate strokes, as the two ends of each.
pub fn strokes_of(tab: BrowserTab, selector: Str) -> List<V2> {
  ends = points_of(tab, selector, "d")
  commands = (tab.attribute(css(selector), "d") else "").bytes.filter(it => it is 'A'..='z')
  expect commands == "ML".repeat(ends.size / 2).bytes
  ends
}

pub fn number_in(text: Str) -> F64 { text.to_float() else panic("{text} isn't a number") }

// Points are written to a hundredth.
pub fn expect_points(found: [V2], wanted: [V2]) {
  expect found.size == wanted.size
  for i, point in found { expect (point - wanted[i]).max_abs_component() < 0.00501 }
}
