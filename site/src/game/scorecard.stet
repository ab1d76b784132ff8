// The match so far, an inning to a row.
import fields
import extra/data_table
import ../pit/controls { lie_text }
import ../rules/card { Card, Inning, pitch_of, shoes_per_inning, usual_innings }
import ../rules/scoring { Count }

data Line { inning: Int, pitch: Text, yours: Text, theirs: Text, result: Text }
Line is fields.Fields

// Says how an inning was scored, in the order that a judge would call it.
pub fn call(inning: Inning, rival_name: Str) -> Text {
  (own, other) = (inning.count(:player), inning.count(:rival))
  canceled = match own.canceled {
    0 => ""
    1 => "A ringer each cancels. "
    else => "Two ringers each cancel. "
  }

  if own.points() > 0 { return "{canceled}You score {reasons(own)}." }
  if other.points() > 0 { return "{canceled}{rival_name} scores {reasons(other)}." }
  "{canceled}Nobody scores."
}

fn reasons(count: Count) -> Text {
  var parts = List<Text>()
  if count.live_ringers > 0 {
    parts.push(if count.live_ringers == 1 { "a ringer" } else { "two ringers" })
  }

  if count.close_shoes > 0 {
    parts.push(if count.close_shoes == 1 { "the closest shoe" } else { "the two closest shoes" })
  }

  "{count.points()} for {parts.join(" and ")}"
}

fn line_for(card: Card, index: Int) -> Line {
  lies = card.lies[min(index * shoes_per_inning, card.lies.size)..]
  Line {
    inning: index + 1,
    pitch: pitch_of(index).title,
    yours: [0, 2].filter_map(i => lies.get(i).map(lie_text)).join(", "),
    theirs: [1, 3].filter_map(i => lies.get(i).map(lie_text)).join(", "),
    result: card.innings()
        .get(index)
        .map(inning => "{inning.count(:player).points()} – {inning.count(:rival).points()}")
      else "",
  }
}

pub view Scorecard(card: Card, inning: Int, rival_name: Str) {
  live lines = List.filled_by(max(usual_innings, inning + 1), index => line_for(card, index))
  live columns = [
    data_table.column("pitch", "Pitch", sortable: false),
    data_table.column("yours", "You", sortable: false),
    data_table.column("theirs", rival_name, sortable: false),
    data_table.column("result", "Points", sortable: false, numeric: true),
  ]
  live table = data_table.table(@lines, line => "{line.inning}", @columns, is_paged: false)

  <data_table.Table table={@table} label="Scorecard" cards={false} class="scorecard">
    view cell(line, field) {
      <span class.playing={line.inning == inning + 1}>{@table.cell_text(line, field)}</span>
    }
  </data_table.Table>
}
