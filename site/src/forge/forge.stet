// The room where the shoe is made.
import icons { Icon }
import ../parts/iron { Thumbnail }
import ../rack/naming { HangForm }
import ../rooms
import ../rules/patterns { Pattern }
import ../rules/shoe { Flaw }
import ./anvil { Anvil }
import ./bench { Bench }
import ./sharing { Delivery, ShareButton }
import ./workshop

table explain(flaw: Flaw) -> Str {
  :crosses_itself => "The bar crosses itself."
  :touches_itself => "The bar runs into itself."
  :too_narrow     => "The opening is under 1.2 inches."
  :too_wide       => "The opening is over 6 inches."
}

pub view Forge() {
  <div class="room at-forge">
    <section class="stage" aria-label="The anvil">
      <div class="picture" style.--proportions={anvil.proportions}>
        <Anvil/>
        <Tools/>
      </div>
      <Advice/>
      <Patterns/>
    </section>
    <div class="side">
      <Delivery/>
      <Bench/>
      <HangForm/>
      <div class="pair">
        <ShareButton/>
        <button class="primary" on.click={rooms.enter(:game)}>"Play a match"</button>
      </div>
    </div>
  </div>
}

view Advice() {
  <p id="forge-help" class="advice" role="status">
    if anvil.shown_flaw is some(flaw) {
      <strong>"{explain(flaw)} Let go here, and it springs back."</strong>
    } else if workshop.refusal is some(flaw) {
      <strong>"Refused. {explain(flaw)} Your shoe is as it was."</strong>
    } else {
      "Drag the orange grips to bend 18 inches of iron, or use the arrow keys on one."
    }
  </p>
}

view Tools() {
  <div class="tools">
    <label>
      <input
        type="checkbox"
        role="switch"
        checked={workshop.is_mirrored}
        on.change={workshop.set_mirrored(checked)}
      />
      "Mirror"
    </label>
    <button
      class="icon end"
      aria-label="Undo"
      disabled={not workshop.can_undo}
      on.click={workshop.undo()}
    >
      <Icon name={icons.undo_2}/>
    </button>
    <button
      class="icon"
      aria-label="Redo"
      disabled={not workshop.can_redo}
      on.click={workshop.redo()}
    >
      <Icon name={icons.redo_2}/>
    </button>
  </div>
}

view Patterns() {
  <div class="patterns" role="group" aria-label="Start from a pattern">
    for pattern in Pattern.all {
      <button
        class="tile"
        aria-pressed={pattern.bar() == workshop.shoe.bar}
        on.click={workshop.start_from(pattern.bar())}
      >
        <Thumbnail joints={pattern.bar().joints()}/>
        {pattern.title}
      </button>
    }
  </div>
}
