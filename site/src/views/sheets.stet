// The sheets of the net, as they're printed. One unit of the SVG is a millimeter.
import ../bench
import ../drawing/paths
import ../paper/labels
import ../paper/sheet { Mark, Sheet }
import ../printing
import ./notation { FaceLabel }

// This is hidden on the screen, and is all that shows on paper.
pub view Printout() {
  <div class="printout">
    if printing.pattern is not none {
      for i, paper in printing.sheets key i {
        <SheetView paper={paper} number={i + 1} count={printing.sheets.size}/>
      }
    } else {
      <p>"This crystal's faces don't close, so it has no net."</p>
    }
  </div>
}

pub view SheetView(paper: Sheet, number: Int, count: Int) {
  <svg
    class="sheet-of-paper"
    viewBox="-2 -2 190 250"
    role="img"
    aria-label="Sheet {number} of the net"
  >
    for i, points in paper.tabs key i { <polygon class="glue-tab" points={paths.points(points)}/> }
    <Panels paper={paper}/>
    <path class="folds" stroke-dasharray="1.4 1.1" d={paths.strokes(paper.folds)}/>
    <path class="cuts" d={paths.strokes(paper.cuts)}/>
    <g class="tab-numbers"><Marks marks={paper.tab_marks}/></g>
    <g class="edge-numbers"><Marks marks={paper.edge_marks}/></g>
    <Legend number={number} count={count}/>
  </svg>
}

view Panels(paper: Sheet) {
  color = bench.crystal.tint
  lightness = if printing.is_tinted { 85 } else { 100 }

  <g class="panels">
    for i, panel in paper.panels key i {
      <polygon
        points={paths.points(panel.points)}
        fill="hsl({color.hue_of(panel.facet.family)} {color.saturation}% {lightness}%)"
      />
    }
    for label in labels.on_sheet(paper, bench.crystal.symmetry.system) key label.face {
      <FaceLabel symbol={label.symbol} x={label.at.x} y={label.at.y} size={label.size}/>
    }
  </g>
}

view Marks(marks: [Mark]) {
  for i, mark in marks key i {
    <text
      transform="translate({mark.at.x.round_to(2)} {mark.at.y.round_to(2)}) rotate({mark.degrees.round_to(1)})"
      font-size={mark.size.round_to(2)}
      dy="0.35em"
    >
      {mark.label()}
    </text>
  }
}

view Legend(number: Int, count: Int) {
  <g class="legend">
    <text class="title" y="241" font-size={printing.title_size.round_to(3)}>
      <tspan>{printing.title}</tspan>
      {printing.after_title(printing.size, number, count)}
    </text>
    // This line is given its length, since in a wide font it would run into the ruler.
    <text y="246.5" textLength="126" lengthAdjust="spacingAndGlyphs">
      if printing.is_side_in {
        "Cut the solid lines. Fold the dashed ones toward you. Glue each tab inside the edge with its number."
      } else {
        "Cut the solid lines and fold the dashed ones back. Glue each tab under the edge with its number."
      }
    </text>
    <path class="ruler" d="M136,244.5v2h50v-2"/>
    <text x="161" y="245" text-anchor="middle">"50 mm"</text>
  </g>
}
