// When a click takes its button or its list away, the second half of a double click would land on
// whatever took its place. So that spot is covered for a moment.

const double_click_time = 500ms

// `scene` is what was showing at the click. It's none for a click in a dialog.
data Click { x: F64, y: F64, scene: Text? }

var latest: Click? = none

action note(click: Click) {
  restart if running

  @latest = click
  await sleep(double_click_time)
  @latest = none
}

fn click_at(event: PointerEvent, scene: Text?) -> Click {
  Click { x: event.client_x, y: event.client_y, scene }
}

// `scene` has to change whenever the children give way to others.
pub view Scene(scene: Text, children: view()) {
  <div class="watched" on.pointerup={note(click_at(event, scene))}>children()</div>
  if @latest is some(click) and click.scene != some(scene) {
    <div class="shield" style.left="{click.x}px" style.top="{click.y}px"></div>
  }
}

// An open dialog is above the shield, so that only matters once a click has closed it.
pub view Dialogs(children: view()) {
  <div class="watched" on.pointerup={note(click_at(event, none))}>children()</div>
}

// Goes round a select. The browser doesn't say where its open list was clicked, so this covers all
// that a list of `names` could have hidden. Choosing the same name again is heard only as a click.
pub view OpenList(names: List<Text>, children: view()) {
  action cover() {
    restart if running

    await sleep(double_click_time)
  }

  <div class="opener">
    <div class="watched" role="presentation" on.change={cover()} on.click={cover()}>children()</div>
    if cover.running {
      // A click here leaves the focus where it is.
      <div class="curtain" role="presentation" on.mousedown.prevent={} on.click.prevent={}>
        for i, name in names key i { <div>{name}</div> }
      </div>
    }
  </div>
}
