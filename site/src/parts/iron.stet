// Draws a bar, in inches and in its own coordinates. The dark edge is the outline that collides.
import ../rules/bar { bar_width }
import ../rules/geometry { Point, Vector }
import ../rules/shoe

pub type Finish = steel | red | refused

const width = geometry.inches(bar_width)

pub fn points_of(places: [Vector]) -> Text {
  places.map(place => "{place.x.round_to(3)},{place.y.round_to(3)}").join(" ")
}

pub fn center_line(joints: [Point]) -> Text { points_of(joints.map(joint => joint.in_inches())) }

pub fn opening_text(joints: [Point]) -> Text {
  tenths = shoe.shown_opening(joints)
  "{tenths / 10}.{tenths % 10} in"
}

pub view Iron(joints: List<Point>, finish: Finish = :steel) {
  live line = center_line(joints)

  <g class="iron {finish.name}">
    <polyline class="edge" points={@line} stroke-width={width}/>
    <polyline class="face" points={@line} stroke-width={width - 0.14}/>
    <polyline class="groove" points={center_line(joints[3..13])}/>
    <polyline class="groove" points={center_line(joints[18..28])}/>
    for i in [4, 6, 8, 10, 20, 22, 24, 26] {
      nail = joints[i].in_inches()
      <circle class="nail" cx={nail.x} cy={nail.y} r="0.085"/>
    }
  </g>
}

// A small picture of a bar, to go beside its name.
pub view Thumbnail(joints: List<Point>, finish: Finish = :steel) {
  live middle = middle_of(joints)

  <svg class="thumbnail" viewBox="{@middle.x - 4.8} {@middle.y - 4.8} 9.6 9.6" aria-hidden="true">
    <Iron joints={joints} finish={finish}/>
  </svg>
}

// The corners of the box that holds the center line.
pub fn bounds(joints: [Point]) -> (Vector, Vector) {
  var low = Vector.zero(), high = Vector.zero()
  for joint in joints {
    (low, high) = (low.min(joint.in_inches()), high.max(joint.in_inches()))
  }

  (low, high)
}

fn middle_of(joints: [Point]) -> Vector {
  (low, high) = bounds(joints)
  (low + high) / 2.0
}
