// The bar that a shoe is bent from. It's a chain of equal links, and only the angles between them
// are kept, so nothing can stretch it. The middle of the bar is the toe, and two arms lead from
// there to the tips.
import json { Json }
import ./geometry { Point, squared_distance }

pub const links_per_arm = 15
pub const link_count = 2 * links_per_arm
pub const link_length = 600
pub const bar_width = 600
pub const sharpest_bend = 40

// The degrees by which an arm turns inward before one of its links.
pub type Bend = Int where -sharpest_bend <= it <= sharpest_bend
pub type Arm = List<Bend> where it.size == links_per_arm

pub data Bar { left: Arm, right: Arm }
pub Bar is Json

pub fn Bar.symmetric(arm: Arm) -> Bar { Bar { left: arm, right: arm } }

// Joints lie on whole mils, so a link may be a mil longer or shorter than it should be.
pub fn is_link(a: Point, b: Point) -> Bool {
  (link_length - 1) * (link_length - 1)
    <= squared_distance(a, b)
    <= (link_length + 1) * (link_length + 1)
}

const toe = Point { x: 0, y: 0 }

type Step = Point where is_link(toe, it)

// A link for each whole degree, measured from pointing right toward pointing up.
const steps: List<Step> = List.filled_by(360, degrees => {
  angle = F64(degrees).to_radians()
  length = geometry.inches(link_length)
  Step(Point { x: geometry.mils(length * angle.cos()), y: geometry.mils(-length * angle.sin()) })
})

// The joints of a right arm, from the toe to the tip.
fn trace_arm(arm: Arm) -> List<Point> {
  claim result.size == links_per_arm + 1 and result[0] == toe
  claim every i in 0..links_per_arm { is_link(result[i], result[i + 1]) }

  var joints: List<Point> = [toe], heading = 0
  for i, bend in arm {
    heading = (heading + bend).floor_mod(360)
    joints.push(Point { x: joints[i].x + steps[heading].x, y: joints[i].y + steps[heading].y })
  }

  joints
}

// The bar's center line, from its left tip to its right. A plain shoe opens upward.
pub fn Bar.joints(self) -> List<Point> {
  // However it's bent, the bar has 30 links of 0.6 inches.
  claim result.size == link_count + 1
  claim every i in 0..link_count { is_link(result[i], result[i + 1]) }

  // This says the same in plain numbers, so that it doesn't follow a change to the constants.
  claim result.size == 31 and every i in 0..30 {
    599 * 599 <= squared_distance(result[i], result[i + 1]) <= 601 * 601
  }

  (left, right) = (trace_arm(@left), trace_arm(@right))
  List.filled_by(link_count + 1, i => {
    if i >= links_per_arm { return right[i - links_per_arm] }
    Point { x: -left[links_per_arm - i].x, y: left[links_per_arm - i].y }
  })
}
