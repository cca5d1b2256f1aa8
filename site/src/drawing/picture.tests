import ../crystal/miller { Miller }
import ../crystal/samples { cut_cube }

test "a cube shows its front, right and top, and hides the three edges at its far corner" {
  drawn = Picture(cut_cube(180), Camera {})
  fronts = drawn.panes[3..].filter(it => it.is_front).map(it => it.facet.plane.facing)
  expect Set.of(fronts) == Set.of([Miller(1, 0, 0), Miller(0, 1, 0), Miller(0, 0, 1)])
  expect drawn.seen_edges.size == 9 and drawn.hidden_edges.size == 3

  // The corner -1, -1, -1 is left of the center, and below it.
  far = vec2(-31.9, 34.8)
  expect drawn.hidden_edges.all(it => min((it.from - far).length(), (it.to - far).length()) < 0.1)
}
