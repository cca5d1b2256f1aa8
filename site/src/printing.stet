// The paper model of the crystal that's on the bench.
import ./bench
import ./crystal/caption { Caption }
import ./paper/net { Net }
import ./paper/stencil { ModelSize }

pub var size: ModelSize = 80
pub var is_tinted = true

// While a family is moving, a draft keeps up with it, and jumps about less.
pub live pattern = bench.model.map(model => Net(model, @size, is_draft: bench.sliding is not none))
pub live title = bench.model.map(model => Caption(bench.crystal, model).title) else ""

pub fn set_size(millimeters: Int) { @size = ModelSize.of(millimeters) else return }

pub fn set_tinted(is_on: Bool) { @is_tinted = is_on }
