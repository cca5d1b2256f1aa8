// The paper model of the crystal that's on the bench, and its settings.
import ./bench
import ./paper/net { Net }
import ./paper/stencil { ModelSize }

pub var size: ModelSize = 80
pub var is_tinted = true
pub var is_side_in = false

// While a family is moving, a draft keeps up with it, and jumps about less.
pub live pattern = bench.model.map(model => Net(model, @size, is_draft: bench.is_moving))
pub live sheets = @pattern.map(it => it.as_printed(@is_side_in)) else []

pub fn set_size(millimeters: Int) { @size = ModelSize.of(millimeters) else return }

pub fn set_tinted(is_on: Bool) { @is_tinted = is_on }

pub fn set_side_in(is_on: Bool) { @is_side_in = is_on }
