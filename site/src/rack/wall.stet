// The room where the hung shoes are seen together.
import fields
import extra/data_table
import ../forge/workshop
import ../parts/iron { Thumbnail }
import ../rooms
import ../rules/rack { Hung, most_shoes }
import ../rules/stamp
import ./collection

data Line { name: Text, stamp: Text }
Line is fields.Fields

pub view Wall() {
  <section id="rack" class="panel" tabindex="-1" aria-label="The rack">
    <h2>"The rack " <small>"{collection.hanging.shoes.size} of {most_shoes}"</small></h2>
    if collection.hanging.shoes.is_empty() {
      <p class="hint">
        "Nothing hangs here yet. Name a shoe at the forge to keep it. "
        <button class="link" on.click={rooms.enter(:forge)}>"Back to the forge"</button>
      </p>
    } else {
      <Shoes/>
    }
  </section>
}

const columns = [
  data_table.column("name", "Shoe", sortable: false),
  data_table.column("opening", "Opening", sortable: false, numeric: true, has_data: false),
]

view Shoes() {
  live lines =
    collection.hanging.shoes.map(hung => Line { name: hung.name, stamp: stamp.write(hung.bar) })
  live table = data_table.table(@lines, line => line.stamp, columns, is_paged: false)

  <data_table.Table table={@table} label="Hung shoes" class="shoes">
    view cell(line, field) {
      hung = collection.hanging.shoes.first_where(other => other.name == line.name) else return
      if field == "name" { <Tag hung={hung}/> } else { {iron.opening_text(hung.bar.joints())} }
    }
  </data_table.Table>
}

view Tag(hung: Hung) {
  <div class="tag">
    <Thumbnail joints={hung.bar.joints()}/>
    <h3>{hung.name}</h3>
    <div class="actions">
      <button
        class="small"
        aria-label="Put on the anvil: {hung.name}"
        aria-pressed={hung.bar == workshop.shoe.bar}
        on.click={workshop.start_from(hung.bar)}
      >
        "Put on the anvil"
      </button>
    </div>
  </div>
}
