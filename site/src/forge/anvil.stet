// The drawing on which the bar is bent.
import ../parts/iron { Iron }
import ../rules/bar { link_count, links_per_arm }
import ../rules/bending { Grip, grips }
import ../rules/body { Body }
import ../rules/geometry { Point, Vector }
import ../rules/shoe
import ./workshop

// How far from a grip a press still picks it up, and how far an arrow key moves one, in inches.
const grab_distance = 1.1
const nudge_distance = 0.2

// The part of the anvil that's in view.
data Frame { corner: Vector, size: Vector }

const usual_frame = Frame { corner: Vector { x: -7.5, y: -8.8 }, size: Vector { x: 15.0, y: 10.0 } }

// Every frame is this much wider than it's tall.
pub const proportions = usual_frame.size.x / usual_frame.size.y

// The view only backs away for a shoe that wouldn't fit, and holds still during a pull.
fn frame_for(joints: [Point]) -> Frame {
  (low, high) = iron.bounds(joints)
  corner = usual_frame.corner.min(low - 0.9)
  far_corner = (usual_frame.corner + usual_frame.size).max(high + 0.9)
  size = usual_frame.size * ((far_corner - corner) / usual_frame.size).max_abs_component()
  Frame { corner: (corner + far_corner - size) / 2.0, size }
}

live frame = frame_for(workshop.shoe.joints)

pub live shown_bar = workshop.pull?.draft else workshop.shoe.bar
pub live shown_flaw = shoe.flaw_of(@shown_bar)

fn place_of(event: PointerEvent) -> Vector {
  @frame.corner + Vector { x: event.x, y: event.y } * (@frame.size.x / event.width)
}

fn press(event: PointerEvent) {
  place = place_of(event)
  grip =
    grips.min_by(grip => geometry.mils((grip.place_on(@shown_bar) - place).length())) else return
  if event.button == 0 and (grip.place_on(@shown_bar) - place).length() <= grab_distance {
    workshop.start_pull(grip, event.id, place)
  }
}

fn nudge(grip: Grip, event: KeyEvent) {
  (x, y) = match event.key {
    "ArrowLeft" => (-1.0, 0.0)
    "ArrowRight" => (1.0, 0.0)
    "ArrowUp" => (0.0, -1.0)
    "ArrowDown" => (0.0, 1.0)
    else => return
  }

  event.prevent_default()
  workshop.nudge(grip, Vector { x, y } * nudge_distance)
}

pub view Anvil() {
  live joints = @shown_bar.joints()

  <svg
    class="anvil"
    class.pulling={workshop.pull is not none}
    viewBox="{@frame.corner.x} {@frame.corner.y} {@frame.size.x} {@frame.size.y}"
    role="group"
    aria-label="The bar on the anvil"
    on.pointerdown={press(event)}
    on.pointermove={workshop.move_pull(event.id, place_of(event))}
    on.pointerup={workshop.finish_pull(event.id)}
    on.pointercancel={workshop.cancel_pull()}
  >
    <path class="grid" d={inch_grid}/>
    if workshop.pull is not none {
      <polyline class="before" points={iron.center_line(workshop.shoe.joints)}/>
    }
    if @shown_flaw != some(:crosses_itself) { <Opening joints={@joints}/> }
    <rect class="vise" x="-0.55" y="-0.62" width="1.1" height="3" rx="0.14"/>
    <g class="bar">
      <Iron joints={@joints} finish={if @shown_flaw is none { :steel } else { :refused }}/>
    </g>
    if workshop.pull is some(pull) and @shown_flaw is none {
      <Heat joints={@joints} grip={pull.grip}/>
    }
    <Balance place={Body(@joints).balance}/>
    for i, grip in grips key i { <Handle grip={grip}/> }
    if (shoe.find_crossing(@joints) else shoe.find_touch(@joints)) is some(joint) {
      <circle class="fault" cx={joint.in_inches().x} cy={joint.in_inches().y} r="0.9"/>
    }
  </svg>
}

const inch_grid = List.filled_by(41, i => "M{i - 20} -20v40M-20 {i - 20}h40").join("")

view Handle(grip: Grip) {
  live place = grip.place_on(@shown_bar)

  <circle
    class="grip"
    class.held={workshop.pull?.grip == some(grip)}
    cx={@place.x}
    cy={@place.y}
    r="0.2"
    tabindex="0"
    role="button"
    aria-label={
      if grip.joint == links_per_arm {
        "The {grip.side.name} tip"
      } else {
        "Joint {grip.joint} of the {grip.side.name} arm"
      }
    }
    aria-describedby="forge-help"
    on.keydown={nudge(grip, event)}
  />
}

// The bar glows where it's being bent.
view Heat(joints: List<Point>, grip: Grip) {
  for side in bending.Side.all {
    if side != grip.side and not workshop.is_mirrored { continue }
    middle = if side == :left {
      links_per_arm - grip.joint + 1
    } else {
      links_per_arm + grip.joint - 1
    }
    hot = joints[max(0, middle - 3)..=min(link_count, middle + 3)]
    <polyline class="heat" points={iron.center_line(hot)}/>
  }
}

// The line between the tips, which a stake has to clear.
view Opening(joints: List<Point>) {
  live left = joints[0].in_inches()
  live right = joints[link_count].in_inches()
  live middle = (@left + @right) / 2.0

  <line class="tip-line" x1={@left.x} y1={@left.y} x2={@right.x} y2={@right.y}/>
  <text class="opening" x={@middle.x} y={@middle.y - 0.3}>{iron.opening_text(joints)}</text>
}

view Balance(place: Vector) {
  <g class="balance" transform="translate({place.x} {place.y})">
    <circle r="0.2"/>
    <path d="M0 0h0.2a0.2 0.2 0 0 1 -0.2 0.2zM0 0h-0.2a0.2 0.2 0 0 1 0.2 -0.2z"/>
    <text y="0.62">"balance"</text>
  </g>
}
