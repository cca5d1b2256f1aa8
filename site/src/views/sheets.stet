// The sheets of the net, as they're printed. One unit of the SVG is a millimeter.
import ../bench
import ../drawing/paths
import ../paper/dimensions {
  border, last_baseline, ruler_left, ruler_length, ruler_tick, sheet_height, sheet_width,
}
import ../paper/labels
import ../paper/sheet { Mark, Sheet }
import ../printing
import ../sheet_title
import ./notation { FaceLabel }

// This is hidden on the screen, and is all that shows on paper.
pub view Printout() {
  <div class="printout">
    if printing.pattern is not none {
      for i, paper in printing.sheets key i {
        <SheetView paper={paper} number={i + 1} count={printing.sheets.size}/>
      }
    } else {
      <p>"This crystal's faces don't close, so it has no net."</p>
    }
  </div>
}

pub view SheetView(paper: Sheet, number: Int, count: Int) {
  <svg
    class="sheet-of-paper"
    viewBox="{-border} {-border} {sheet_width} {sheet_height}"
    style.--sheet-width="{sheet_width}mm"
    style.--sheet-height="{sheet_height}mm"
    role="img"
    aria-label="Sheet {number} of the net"
  >
    for i, points in paper.tabs key i { <polygon class="glue-tab" points={paths.points(points)}/> }
    <Panels paper={paper}/>
    <path class="folds" stroke-dasharray="1.4 1.1" d={paths.strokes(paper.folds)}/>
    <path class="cuts" d={paths.strokes(paper.cuts)}/>
    <g class="tab-numbers"><Marks marks={paper.tab_marks}/></g>
    <g class="edge-numbers"><Marks marks={paper.edge_marks}/></g>
    <Legend number={number} count={count}/>
  </svg>
}

view Panels(paper: Sheet) {
  color = bench.crystal.tint
  lightness = if printing.is_tinted { 85 } else { 100 }

  <g class="panels">
    for i, panel in paper.panels key i {
      <polygon
        points={paths.points(panel.points)}
        fill="hsl({color.hue_of(panel.facet.family)} {color.saturation}% {lightness}%)"
      />
    }
    for label in labels.on_sheet(paper, bench.crystal.symmetry.system) key label.face {
      <FaceLabel symbol={label.symbol} x={label.at.x} y={label.at.y} size={label.size}/>
    }
  </g>
}

view Marks(marks: [Mark]) {
  for i, mark in marks key i {
    <text
      transform="translate({mark.at.x.round_to(2)} {mark.at.y.round_to(2)}) rotate({mark.degrees.round_to(1)})"
      font-size={mark.size.round_to(2)}
      dy="0.35em"
    >
      {mark.label()}
    </text>
  }
}

view Legend(number: Int, count: Int) {
  <g class="legend" style.--small-type="{dimensions.small_type}px">
    <text class="title" y={dimensions.title_baseline} font-size={sheet_title.type_size.round_to(3)}>
      <tspan>{sheet_title.text}</tspan>
      {sheet_title.ending(printing.size, number, count)}
    </text>
    // This line is given its length, since in a wide font it would run into the ruler.
    <text
      y={last_baseline}
      textLength={dimensions.instructions_width}
      lengthAdjust="spacingAndGlyphs"
    >
      if printing.is_side_in {
        "Cut the solid lines. Fold the dashed ones toward you. Glue each tab inside the edge with its number."
      } else {
        "Cut the solid lines and fold the dashed ones back. Glue each tab under the edge with its number."
      }
    </text>
    <path
      class="ruler"
      d="M{ruler_left},{last_baseline - ruler_tick}v{ruler_tick}h{ruler_length}v{-ruler_tick}"
    />
    <text x={dimensions.ruler_middle} y={dimensions.ruler_label_baseline} text-anchor="middle">
      "{ruler_length} mm"
    </text>
  </g>
}
