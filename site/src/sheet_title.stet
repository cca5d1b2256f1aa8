// The line that names each sheet, and the size of type that lets it fit.
import browser
import ./bench
import ./crystal/caption { Caption }
import ./paper/dimensions { title_ascent, title_descent, title_width, usual_title_size }
import ./paper/stencil { largest_model }

pub live text = bench.model.map(model => Caption(bench.crystal, model).title) else ""

pub fn ending(millimeters: Int, sheet: Int, sheets: Int) -> Text {
  ", {millimeters} mm · sheet {sheet} of {sheets}"
}

// A name is fitted with the widest ending, so that its type is the same on every sheet and at every
// size. That allows two digits for the sheets, and no digit is wider than an 8.
const widest_ending = ending(largest_model, 88, 88)

pub var type_size = usual_title_size

task fit_name {
  restart on bench.crystal.name

  @type_size = if bench.crystal.name.title() is some(name) {
    size_to_fit(name)
  } else {
    usual_title_size
  }
}

// A name can have any characters, in whatever font the device has for them, so it's measured. The
// sheets are hidden until they're printed, which leaves a canvas to do that.
fn size_to_fit(name: Str) -> F64 {
  pen = OffscreenCanvas(1, 1).get_context("2d") else panic("a new canvas has a 2D context")
  style = window.get_computed_style(document.document_element)
  pen.font = "100px {style.get_property_value("--font-heading")}"
  ink = pen.measure_text(name + widest_ending)
  largest = 100.0 * min(
    F64(title_width) / ink.width,
    min(
      title_ascent / ink.actual_bounding_box_ascent,
      title_descent / ink.actual_bounding_box_descent,
    ),
  )
  min(usual_title_size, largest)
}
