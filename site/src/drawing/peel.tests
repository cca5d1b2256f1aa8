import ../crystal/samples { sample }
import ../crystal/symmetry { Symmetry }

fn are_close(a: [V3], b: [V3], model_size: F64) -> Bool {
  a.size == b.size
    and List.filled_by(a.size, i => (a[i] - b[i]).length()).all(it => it < 1e-5 * model_size)
}

// Turning faces about their hinges is just what folding does, so this also shows that the printed
// net folds up into the crystal, and not into its mirror image.
test "opening the hinges takes the solid exactly to the printed net" (group: Symmetry, seed: u32) {
  model = sample(group, seed, 3).cut() else return
  (pattern, eye, size) = (Net(model, 120), Camera {}, model.diameter())
  for leaf in leaves(model, pattern, eye, 0.0) {
    expect are_close(leaf.points, model.points(leaf.face).map(it => eye.see(it)), size)
  }

  flat = Map.of(leaves(model, pattern, eye, 1.0), leaf => (leaf.face, leaf.points))
  for number, paper in pattern.sheets {
    for panel in paper.panels {
      expect are_close(flat[panel.face], laid_flat(panel, number, pattern).points, size)
    }
  }
}
