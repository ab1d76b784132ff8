// Where two shoes are chosen for a showdown, and its result is shown.
import fields
import extra/data_table
import ../parts/iron { Thumbnail }
import ../parts/shield { is_first_click }
import ../rules/pitch { Pitch }
import ../rules/showdown { Showdown, convincing_wins, match_count }
import ./bout
import ./shoe_choice { ShoeSelect, name_of, shoe_of }

pub view Arena() {
  <section class="panel arena" aria-label="A showdown">
    <div class="setup">
      <h2>"A showdown"</h2>
      <p class="hint">
        "Two shoes play {match_count} whole matches, at the coach's aims and with the same luck. It takes {convincing_wins} wins to be called the better."
      </p>
      <Contender place={0} label="First shoe"/>
      <Contender place={1} label="Second shoe"/>
      // One button starts and stops it, so it keeps the focus. A double click would do both.
      <button class="primary big" on.click={if is_first_click(event) { start_or_stop() }}>
        if bout.is_running { "Stop" } else { "Start the showdown" }
      </button>
    </div>
    <div class="outcome">
      <p class="verdict" role="status">{standing()}</p>
      if bout.stage is :held(held) {
        if held.is_over() { <Figures held={held}/> } else { <Progress held={held}/> }
      }
    </div>
  </section>
}

fn start_or_stop() {
  if bout.is_running { bout.stop() } else { bout.start() }
}

fn standing() -> Text {
  match bout.stage {
    :ready => "Which is the better?"
    :stopped => "Stopped, with no result"
    :cleared => "A shoe was changed or removed, so there's no result"
    :held(held) if not held.is_over() => "Under way"
    :held(held) => match held.call() {
      :first => "{name_of(bout.contenders[0])} is the better"
      :second => "{name_of(bout.contenders[1])} is the better"
      :too_close => "Too close to call"
    }
  }
}

view Contender(place: Int, label: Str) {
  live choice = bout.contenders[place]

  <div class="contender">
    <Thumbnail joints={shoe_of(@choice).joints}/>
    <ShoeSelect
      id="contender-{place}"
      aria-label={label}
      choice={@choice}
      on.choose={bout.choose(place, value)}
    />
  </div>
}

view Progress(held: Showdown) {
  live (done, all, what) = if held.played == 0 {
    (held.aims_found(), 2 * Pitch.all.size, "aims found by the coach")
  } else {
    (held.played, match_count, "matches played")
  }

  <progress aria-label={@what} value={@done} max={@all}></progress>
  <p class="hint progress">"{@done} of {@all} {@what}"</p>
}

data Line { title: Text, first: Int, second: Int }
Line is fields.Fields

view Figures(held: Showdown) {
  live lines: List<Line> = [
    Line { title: "Wins", first: held.first.wins, second: held.second.wins },
  ]
    + Pitch.all.map(pitch => Line {
      title: "{pitch.title} points",
      first: held.first.points[Int(pitch)],
      second: held.second.points[Int(pitch)],
    })

  live columns = [
    data_table.column("title", "In {match_count} matches", sortable: false),
    data_table.column("first", name_of(bout.contenders[0]), sortable: false),
    data_table.column("second", name_of(bout.contenders[1]), sortable: false),
  ]
  live table = data_table.table(@lines, line => line.title, @columns)

  <data_table.Table table={@table} label="The result" cards={false} class="result fitted">
    view cell(line, field) {
      is_ahead = (field == "first" and line.first > line.second)
        or (field == "second" and line.second > line.first)
      <span class.ahead={is_ahead}>{@table.cell_text(line, field)}</span>
    }
  </data_table.Table>
}
