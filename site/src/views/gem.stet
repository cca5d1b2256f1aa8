// The crystal itself, as SVG.
import ../crystal/recipe { Recipe }
import ../crystal/tint { Tint }
import ../drawing/camera { Camera }
import ../drawing/paths
import ../drawing/picture { Pane, Picture }

// If there's a `lit_family`, the others are dimmed.
pub view Gem(drawn: Picture, color: Tint, lit_family: Int? = none) {
  has_picked_edges = not drawn.picked_seen.is_empty() or not drawn.picked_hidden.is_empty()

  <g class="gem" class.has-picked-edges={has_picked_edges}>
    for i, pane in drawn.panes key i { <Tinted pane={pane} color={color} lit_family={lit_family}/> }
    for i, pane in drawn.panes key i {
      if pane.is_front { <path class="sheen" d="M{paths.points(pane.points)}Z"/> }
    }
    <path class="hidden-edges" stroke-dasharray="1.4 1.8" d={paths.strokes(drawn.hidden_edges)}/>
    <path class="seen-edges" d={paths.strokes(drawn.seen_edges)}/>
    if has_picked_edges {
      <path class="picked-hidden" stroke-dasharray="2.2 2" d={paths.strokes(drawn.picked_hidden)}/>
      <path class="picked-seen" d={paths.strokes(drawn.picked_seen)}/>
    }
  </g>
}

// The faces of a crystal that's been opened up. Each has its own outline, since any may hide
// another.
pub view Leaves(panes: [Pane], color: Tint, lit_family: Int?, picked_edges: [Int]) {
  <g class="leaves">
    for i, pane in panes key i {
      <Tinted pane={pane} color={color} lit_family={lit_family}/>
      <path class="sheen" d="M{paths.points(pane.points)}Z"/>
      sides = pane.sides_among(picked_edges)
      if not sides.is_empty() { <path class="picked-seen" d={paths.strokes(sides)}/> }
    }
  </g>
}

view Tinted(pane: Pane, color: Tint, lit_family: Int?) {
  family = pane.facet.family

  <polygon
    class.front={pane.is_front}
    class.dimmed={lit_family is some(lit) and lit != family}
    points={paths.points(pane.points)}
    fill="hsl({color.hue_of(family)} {color.saturation}% {pane.lightness.round_to(1)}%)"
  />
}

pub view Thumbnail(crystal: Recipe, lit_family: Int? = none) {
  live drawn = crystal.cut().map(model => Picture(model, Camera {}))

  <svg class="thumbnail" viewBox="-102 -102 204 204" aria-hidden="true">
    if @drawn is some(drawn) {
      <Gem drawn={drawn} color={crystal.tint} lit_family={lit_family}/>
    } else {
      <circle class="unclosed" r="70"/>
    }
  </svg>
}

// The polish that lies over every near face. The page draws this once, for all its gems.
pub view Sheen() {
  <svg class="sr-only" aria-hidden="true">
    <linearGradient id="sheen" x1="0" y1="0" x2="1" y2="1">
      <stop offset="0" stop-color="white" stop-opacity="0.34"/>
      <stop offset="0.55" stop-color="white" stop-opacity="0"/>
      <stop offset="1" stop-color="white" stop-opacity="0.08"/>
    </linearGradient>
  </svg>
}
