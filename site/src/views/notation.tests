import ../crystal/forms
import ../crystal/miller { Miller }
import ../crystal/symmetry { System }

type Index = Int where -18 <= it <= 18

test "the bars are over the digits of the negative indices, and nothing else" (
  system: System,
  h: Index,
  k: Index,
  l: Index,
) {
  (open, close) = each(("", ""), ("(", ")"))
  shown = glyphs("{open}{forms.symbol(system, Miller(h, k, l))}{close}")
  indices: List<Int> = if forms.has_four_axes(system) { [h, k, -h - k, l] } else { [h, k, l] }
  for is_barred in [true, false] {
    digits = indices.filter(it => (it < 0) == is_barred).map(it => "{it.abs()}").join("")
    found = shown.filter(it => it.is_barred == is_barred).map(it => it.text).join("")
    expect found.replace(" ", "") == if is_barred { digits } else { "{open}{digits}{close}" }
  }
}
