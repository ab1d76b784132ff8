// The room where the hung shoes are seen together.
import fields
import icons { Icon }
import extra/data_table
import widgets/dialog
import widgets/toasts
import ../forge/workshop
import ../parts/iron { Thumbnail }
import ../rooms
import ../rules/rack { Hung, most_shoes }
import ../rules/stamp
import ./collection
import ./naming

data Line { name: Text, stamp: Text }
Line is fields.Fields

pub view Wall() {
  <section id="rack" class="panel" tabindex="-1" aria-label="The rack">
    <h2>"The rack " <small>"{collection.hanging.shoes.size} of {most_shoes}"</small></h2>
    if collection.hanging.shoes.is_empty() {
      <p class="hint">
        "Nothing hangs here yet. Name a shoe at the forge to keep it. "
        <button class="link" on.click={rooms.enter(:forge)}>"Back to the forge"</button>
      </p>
    } else {
      <Shoes/>
    }
  </section>
}

const columns = [
  data_table.column("name", "Shoe", sortable: false),
  data_table.column("opening", "Opening", sortable: false, numeric: true, has_data: false),
]

view Shoes() {
  live lines =
    collection.hanging.shoes.map(hung => Line { name: hung.name, stamp: stamp.write(hung.bar) })
  live table = data_table.table(@lines, line => line.stamp, columns, is_paged: false)

  <data_table.Table table={@table} label="Hung shoes" class="shoes">
    view cell(line, field) {
      hung = collection.hanging.shoes.first_where(other => other.name == line.name) else return
      if field == "name" { <Tag hung={hung}/> } else { {iron.opening_text(hung.bar.joints())} }
    }
  </data_table.Table>
}

view Tag(hung: Hung) {
  <div class="tag">
    <Thumbnail joints={hung.bar.joints()}/>
    <h3>{hung.name}</h3>
    <div class="actions">
      <button
        class="small"
        aria-label="Put on the anvil: {hung.name}"
        aria-pressed={hung.bar == workshop.shoe.bar}
        on.click={workshop.start_from(hung.bar)}
      >
        "Put on the anvil"
      </button>
      <button
        class="small icon"
        aria-label="Rename {hung.name}"
        on.click={naming.ask_for_name(hung)}
      >
        <Icon name={icons.pencil}/>
      </button>
      <button class="small icon" aria-label="Remove {hung.name}" on.click={ask_to_remove(hung)}>
        <Icon name={icons.trash_2}/>
      </button>
    </div>
  </div>
}

action ask_to_remove(hung: Hung) {
  skip if running

  is_sure = await dialog.confirm(
    "Remove “{hung.name}”?",
    detail: "It will be taken off the rack, and Undo won't hang it again.",
    accept: "Remove",
    is_destructive: true,
  )

  if not is_sure { return }
  if collection.remove(hung) {
    Window.focus("rack")
  } else {
    toasts.show("That shoe changed in another tab, so nothing was removed.")
  }
}
