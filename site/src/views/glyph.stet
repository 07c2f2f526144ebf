import ../rules/kinds { Kind }
import ../scene/glyphs { Dab }

// A small picture of a sign, from the same strokes that are painted on the stones.
pub view Glyph(kind: Kind) {
  <svg viewBox="0 0 100 100" width="40" height="40" aria-hidden="true">
    for i, dabs in glyphs.strokes(kind) key i {
      <polygon points={corners(dabs)} fill="currentColor"/>
    }
  </svg>
}

fn corners(dabs: [Dab]) -> Text {
  glyphs.outline(dabs).map(point => "{point.x.to_fixed(1)},{point.y.to_fixed(1)}").join(" ")
}
