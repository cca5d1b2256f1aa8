// Writes points and lines as SVG's attributes want them.
import ../paper/polygon { V2 }
import ../paper/sheet { Line }

fn pair(point: V2) -> Text { "{point.x.to_fixed(2)},{point.y.to_fixed(2)}" }

pub fn points(corners: [V2]) -> Text { corners.map(pair).join(" ") }

pub fn strokes(lines: [Line]) -> Text { lines.map(it => "M{pair(it.from)}L{pair(it.to)}").join("") }
