// Shoes in the pit, whether they're flying or at rest.
import ../parts/iron { Finish, Iron }
import ../rules/bar { link_count }
import ../rules/body { Body, Pose }
import ../rules/flight { Clank, Flight, step_seconds }
import ../rules/geometry { Vector }
import ../rules/shoe { Shoe }
import ../rules/verdict { Shot }
import ./sound

// A real throw is over in a blink, so it's shown at about a third of its speed.
const steps_per_ms = 0.36 / 1000.0 / step_seconds
const spark_steps = 36
const pause_at_rest = 700ms

// `number` tells one throw from the next.
pub data Thrown { key number: Int, shoe: Shoe, finish: Finish, shot: Shot }

// Its children are drawn in the bar's own coordinates, and appear at the pose.
pub view Placed(shoe: Shoe, pose: Pose, children: view(), scale: F64 = 1.0) {
  live balance = Body(shoe.joints).balance

  <g
    class="placed"
    transform="translate({pose.place.x} {pose.place.y}) rotate({pose.angle.to_degrees()}) scale({scale}) translate({-@balance.x} {-@balance.y})"
  >
    children()
  </g>
}

pub view Outline(shoe: Shoe, ...polyline) {
  <polyline
    points={iron.center_line(shoe.joints)}
    fill="none"
    stroke-linecap="round"
    stroke-linejoin="round"
    ...
  />
}

// `height` is in inches above the ground, and shows in the shoe's size and its shadow.
view Cast(thrown: Thrown, pose: Pose, height: F64 = 0.0) {
  live shadow = Pose { ..pose, place: pose.place + Vector { x: 0.16, y: 0.21 } * (1.0 + height) }

  <Placed shoe={thrown.shoe} pose={@shadow}><Outline shoe={thrown.shoe} class="shadow"/></Placed>
  <Placed shoe={thrown.shoe} pose={pose} scale={1.0 + height * height / 900.0}>
    <Iron joints={thrown.shoe.joints} finish={thrown.finish}/>
  </Placed>
}

pub view Resting(thrown: Thrown) {
  <g class="resting" class.ringer={thrown.shot.lie == :ringer}>
    <Cast thrown={thrown} pose={thrown.shot.flight.rest()}/>
  </g>
}

// The line that the judge draws between the tips.
pub view TipLine(thrown: Thrown) {
  live tips = [thrown.shoe.joints[0], thrown.shoe.joints[link_count]]

  <Placed shoe={thrown.shoe} pose={thrown.shot.flight.rest()}>
    <polyline
      class="tip-line"
      class.clears={thrown.shot.lie == :ringer}
      points={iron.center_line(@tips)}
    />
  </Placed>
}

// Plays the throw once, when it appears.
pub view Flying(thrown: Thrown, on.rest) {
  var step = 0
  live flight = thrown.shot.flight

  task play {
    var last_frame = await Window.next_frame(), elapsed = 0.0
    while @step < @flight.poses.size - 1 {
      now = await Window.next_frame()

      // A hidden tab gets no frames, so a long gap counts as a short one.
      elapsed += min(now - last_frame, 250.0)
      last_frame = now
      reached = (elapsed * steps_per_ms).to_int_clamped(0, @flight.poses.size - 1)
      sound.play_between(@flight, @step, reached)
      @step = reached
    }

    await sleep(pause_at_rest)
    await on.rest()
  }

  <g class="flying">
    if @step >= @flight.landing_step { <Skid flight={@flight} step={@step}/> }
    <Cast
      thrown={thrown}
      pose={@flight.poses[@step]}
      height={F64(max(0, @flight.landing_step - @step)) / 6.0}
    />
    for i, clank in @flight.clanks key i {
      if clank.step <= @step < min(clank.step + spark_steps, @flight.poses.size - 1) {
        <Spark clank={clank} age={F64(@step - clank.step) / F64(spark_steps)}/>
      }
    }
  </g>
}

// The dust where the shoe came down, and the track that it has left since.
view Skid(flight: Flight, step: Int) {
  live landing = flight.poses[flight.landing_step].place
  live track = flight.poses[flight.landing_step..=step].chunks(4).map(poses => poses[0].place)

  <circle class="dust" cx={@landing.x} cy={@landing.y} r="7"/>
  <polyline class="track" points={iron.points_of(@track)}/>
}

view Spark(clank: Clank, age: F64) {
  live size = (0.5 + clank.speed / 60.0) * (0.4 + age)

  <path
    class="spark"
    transform="translate({clank.place.x} {clank.place.y}) rotate({clank.step * 37}) scale({@size})"
    opacity={1.0 - age}
    d="M.5 0H1M-.5 0H-1M.25 .43L.6 1.04M-.25 .43L-.5 .87M.25 -.43L.5 -.87M-.25 -.43L-.6 -1.04"
  />
}
