// The paper model of the crystal that's on the bench.
import browser
import ./bench
import ./crystal/caption { Caption }
import ./paper/net { Net }
import ./paper/span { room_width }
import ./paper/stencil { ModelSize }

pub var size: ModelSize = 80
pub var is_tinted = true
pub var is_side_in = false

// While a family is moving, a draft keeps up with it, and jumps about less.
pub live pattern = bench.model.map(model => Net(model, @size, is_draft: bench.is_moving))
pub live sheets = @pattern.map(it => it.as_printed(@is_side_in)) else []
pub live title = bench.model.map(model => Caption(bench.crystal, model).title) else ""

// The title's usual type, and its room above and below its line, in millimeters.
const usual_title_size = 4.2
const room_above = 4.5
const room_below = 1.9

pub var title_size = usual_title_size

task fit_title {
  restart on bench.crystal.name

  @title_size = if bench.crystal.name.title() is some(name) {
    size_to_fit(name)
  } else {
    usual_title_size
  }
}

// A name can have any characters, in whatever font the device has for them, so it's measured. The
// sheets are hidden until they're printed, which leaves a canvas to do that.
fn size_to_fit(name: Str) -> F64 {
  pen = OffscreenCanvas(1, 1).get_context("2d") else panic("a new canvas has a 2D context")
  style = window.get_computed_style(document.document_element)
  pen.font = "100px {style.get_property_value("--font-heading")}"
  ink = pen.measure_text(name + after_title(160, 88, 88))
  largest = 100.0 * min(
    F64(room_width - 2) / ink.width,
    min(room_above / ink.actual_bounding_box_ascent, room_below / ink.actual_bounding_box_descent),
  )
  min(usual_title_size, largest)
}

pub fn after_title(millimeters: Int, sheet: Int, sheets: Int) -> Text {
  ", {millimeters} mm · sheet {sheet} of {sheets}"
}

pub fn set_size(millimeters: Int) { @size = ModelSize.of(millimeters) else return }

pub fn set_tinted(is_on: Bool) { @is_tinted = is_on }

pub fn set_side_in(is_on: Bool) { @is_side_in = is_on }
