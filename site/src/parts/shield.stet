// Stops the second half of a double click from doing something that the player didn't choose. What
// a new control needs depends on what the first half does:
//
// - If it changes the scene or closes a dialog, it needs nothing, since `Screen` is round them all.
//   But if it brings on a new kind of scene, add that to `Scene` in app.stet.
// - If it leaves the same button there with another job, as when Start becomes Stop, have the
//   handler ask `is_first_click`.
// - If it chooses from a select, put that in an `OpenList`.
// - If the button still has the same job, as Throw does, it needs nothing, and both clicks count.

const double_click_time = 500ms

// Each cover has a timer of its own, so that a click on one neither ends nor prolongs another.
helper double_click_timer() {
  pub live is_running = start.running

  pub action start() {
    restart if running

    await sleep(double_click_time)
  }
}

// A key that presses a button has a count of 0.
pub fn is_first_click(event: PointerEvent) -> Bool { event.click_count <= 1 }

// `scene` is what was showing at the click. It's none for a click in a dialog.
data Click<Scene> { x: F64, y: F64, scene: Scene? }

// Covers the spot of a click for a moment, if what was clicked has given way to something else. So
// `scene` has to change whenever the children do that. An open dialog is above the cover, so a
// click in one is always covered, and that only matters once it has closed.
pub view Screen<Scene: Copy + Equal + Owned>(scene: Scene, children: view(), dialogs: view()) {
  var latest: Click<Scene>? = none
  live timer = double_click_timer()

  fn note(event: PointerEvent, clicked: Scene?) {
    @latest = Click { x: event.client_x, y: event.client_y, scene: clicked }
    @timer.start()
  }

  <div class="watched" on.pointerup={note(event, scene)}>children()</div>
  if @timer.is_running and @latest is some(click) and click.scene != some(scene) {
    <div class="shield" style.left="{click.x}px" style.top="{click.y}px"></div>
  }
  <div class="watched" on.pointerup={note(event, none)}>dialogs()</div>
}

// Goes round a select. The browser doesn't say where its open list was clicked, so this covers all
// that a list of `names` could have hidden. Choosing the same name again is heard only as a click.
pub view OpenList(names: List<Text>, children: view()) {
  live timer = double_click_timer()

  <div class="opener">
    <div class="watched" role="presentation" on.change={@timer.start()} on.click={@timer.start()}>
      children()
    </div>
    if @timer.is_running {
      // A click here leaves the focus where it is.
      <div class="curtain" role="presentation" on.mousedown.prevent={} on.click.prevent={}>
        // These are never seen. They make the curtain as wide as the list's longest name.
        for i, name in names key i { <div>{name}</div> }
      </div>
    }
  </div>
}
