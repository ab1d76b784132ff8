// The room where the hung shoes are seen together, and set against each other.
import fields
import icons { Icon }
import extra/data_table
import widgets/dialog
import widgets/toasts
import ../forge/trials
import ../forge/workshop
import ../parts/iron { Thumbnail }
import ../pit/picked
import ../rooms
import ../rules/bar { Bar }
import ../rules/pitch { Pitch }
import ../rules/rack { Hung, most_shoes }
import ../rules/stamp
import ./arena { Arena }
import ./bout
import ./collection
import ./figures { Measure }
import ./naming

data Line { name: Text, stamp: Text }
Line is fields.Fields

pub view Wall() {
  <div class="stage">
    <RackPanel/>
    <Arena/>
  </div>
}

view RackPanel() {
  <section id="rack" class="panel" tabindex="-1" aria-label="The rack">
    <h2>"The rack " <small>"{collection.hanging.shoes.size} of {most_shoes}"</small></h2>
    if collection.hanging.shoes.is_empty() {
      <p class="hint">
        "Nothing hangs here yet. Name a shoe at the forge to keep it. "
        <button class="link" on.click={rooms.enter(:forge)}>"Back to the forge"</button>
      </p>
    } else {
      <p class="hint">
        "Ringers in {trials.throws} throws on each pitch, at the coach's aim. A star marks the best. "
        <button class="link" on.click={Window.focus("contender-0")}>
          "Settle it with a showdown"
        </button>
      </p>
      <Shoes/>
    }
  </section>
}

fn figure_column(field: Str, label: Str) -> data_table.Column {
  data_table.column(field, label, sortable: false, numeric: true, has_data: false)
}

const columns: List<data_table.Column> = [
  data_table.column("name", "Shoe", sortable: false),
  figure_column("opening", "Opening"),
]
  + Pitch.all.map(pitch => figure_column(pitch.name, pitch.title))
  + [figure_column("overall", "Overall")]

view Shoes() {
  task work_out_figures {
    // One job at a time leaves each frame room to spare.
    run while not bout.is_running
    restart on collection.hanging.shoes.map(hung => hung.bar), workshop.shoe.bar

    await figures.work_out(copy collection.hanging.shoes, first: copy workshop.shoe.bar)
  }

  live lines =
    collection.hanging.shoes.map(hung => Line { name: hung.name, stamp: stamp.write(hung.bar) })
  live table = data_table.table(@lines, line => line.stamp, columns)

  <data_table.Table table={@table} label="Hung shoes" class="shoes fitted">
    view cell(line, field) {
      hung = collection.hanging.shoes.first_where(other => other.name == line.name) else return
      match field {
        "name" => <Tag hung={hung}/>
        "opening" => "{iron.opening_text(hung.bar.joints())}"
        "overall" => <Figure bar={hung.bar} measure={:overall}/>
        else => {
          pitch = Pitch.from_name(field) else panic("every other column is a pitch's")
          <Figure bar={hung.bar} measure={:ringers_on(pitch)}/>
        }
      }
    }
  </data_table.Table>
}

view Figure(bar: Bar, measure: Measure) {
  if figures.figure_of(bar, measure) is some(figure) {
    is_best = figures.best.get(measure) == some(figure)
    <span class="figure" class.best={is_best} class.overall={measure == :overall}>
      if is_best { <Icon name={icons.star} role="img" aria-label="Best"/> }
      "{figure}{if measure == :overall { "%" } else { "" }}"
    </span>
  } else {
    <span class="waiting" role="img" aria-label="Being worked out">"…"</span>
  }
}

view Tag(hung: Hung) {
  <div class="tag">
    <Thumbnail joints={hung.bar.joints()}/>
    <h3>{hung.name}</h3>
    <div class="actions">
      <button
        class="small"
        aria-label="Put on the anvil: {hung.name}"
        aria-pressed={hung.bar == workshop.shoe.bar}
        on.click={take_to_anvil(hung)}
      >
        "Put on the anvil"
      </button>
      <button
        class="small"
        aria-label="Use the coach's aims for {hung.name}"
        disabled={not figures.results_of(hung.bar).is_complete()}
        on.click={use_coachs_aims(hung)}
      >
        "Use the coach's aims"
      </button>
      <button
        class="small icon"
        aria-label="Rename {hung.name}"
        on.click={naming.ask_for_name(hung)}
      >
        <Icon name={icons.pencil}/>
      </button>
      <button class="small icon" aria-label="Remove {hung.name}" on.click={ask_to_remove(hung)}>
        <Icon name={icons.trash_2}/>
      </button>
    </div>
  </div>
}

fn take_to_anvil(hung: Hung) {
  workshop.start_from(hung.bar)
  picked.back_to_anvil()
}

// They're the aims that its figures were thrown at.
fn use_coachs_aims(hung: Hung) {
  found = figures.results_of(hung.bar).trials.map(trial => (trial.pitch, trial.aim))
  if collection.set_aims(hung.bar, found) {
    toasts.show("“{hung.name}” now has the coach's aims on all six pitches.", kind: :success)
  }
}

action ask_to_remove(hung: Hung) {
  skip if running

  is_sure = await dialog.confirm(
    "Remove “{hung.name}”?",
    detail: "Its aims will be lost, and Undo won't hang it again.",
    accept: "Remove",
    is_destructive: true,
  )

  if not is_sure { return }
  if collection.remove(hung) {
    Window.focus("rack")
  } else {
    toasts.show("That shoe changed in another tab, so nothing was removed.")
  }
}
