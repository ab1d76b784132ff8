// Where a rival is chosen.
import icons { Icon }
import ../forge/sharing
import ../parts/iron { Thumbnail }
import ../pit/picked { PickField }
import ../pit/scenery { Sign }
import ../rooms
import ../rules/bar { Bar }
import ../rules/pitch { Pitch }
import ../rules/rival { Rival }
import ./season

pub view Lobby() {
  <div class="lobby">
    <section class="panel entry">
      <Thumbnail joints={picked.shoe.joints}/>
      <div class="terms">
        <h2>"One shoe, six pitches"</h2>
        <PickField/>
        <p class="hint">
          "This shoe has to serve for the whole match. You each throw twice on every pitch, and you start with the aim that you have for it there. "
          <button class="link" on.click={rooms.enter(:forge)}>"Back to the forge"</button>
        </p>
        <ol class="route">
          for pitch in Pitch.all { <li><Sign pitch={pitch}/>{pitch.title}</li> }
        </ol>
      </div>
    </section>
    <div class="rivals">
      for rival in Rival.all {
        bar = (rival.bar() else sharing.friends_shoe?.bar) else continue
        <RivalCard rival={rival} bar={bar}/>
      }
    </div>
  </div>
}

fn start(rival: Rival, bar: Bar) {
  season.start(picked.shoe, rival, bar)
  Window.focus("next-move")
}

view RivalCard(rival: Rival, bar: Bar) {
  <section class="panel rival">
    if season.beaten.has(rival) {
      <span class="badge success"><Icon name={icons.trophy}/>"Beaten"</span>
    }
    <Thumbnail joints={bar.joints()} finish={:red}/>
    <h2>{rival.title}</h2>
    <p class="hint">{rival.note}</p>
    <button class="primary big" on.click={start(rival, bar)}>
      if rival == :friend { "Play your friend" } else { "Play {rival.title}" }
    </button>
  </section>
}
