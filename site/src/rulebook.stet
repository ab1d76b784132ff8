// The rules, for whoever asks.
import widgets/dialog
import ./parts/iron { Iron }
import ./rules/bar { link_count }
import ./rules/geometry { Point }
import ./rules/patterns { Pattern }
import ./rules/ringer { Hold, hold_on }

table caption(hold: Hold) -> Str {
  :ringer      => "A ringer"
  :on_the_line => "The line touches"
  :outside     => "Not surrounded"
}

pub view Rulebook(on.close) {
  <dialog.Dialog aria-label="The rules" on.close={on.close()}>
    <div class="rules">
      <h2>"The rules"</h2>
      <p>
        <b>"The shoe. "</b>
        "You have 18 inches of bar. It may not cross or touch itself, and its opening has to be from 1.2 to 6 inches. One shoe serves for a whole match."
      </p>
      <p>
        <b>"A ringer. "</b>
        "The shoe has to come to rest around the stake, with a line between its tips clear of it."
      </p>
      <div class="examples">
        for depth in [3000, 6250, 7400] { <Example stake={Point { x: 0, y: -depth }}/> }
      </div>
      <p>
        <b>"An inning. "</b>
        "Each side throws two shoes. Opposing ringers cancel one for one, and each that's left scores 3. Then, unless its side has fewer ringers, any other shoe scores 1 if it's within 6 inches and closer than each of the other side's misses."
      </p>
      <p><b>"A match. "</b>"There's an inning on each of six pitches, and more if it's a tie."</p>
      <button class="primary" on.click={on.close()}>"Close"</button>
    </div>
  </dialog.Dialog>
}

// The caption comes from the same judge as a real throw's ruling.
view Example(stake: Point) {
  live shoe = Pattern.league.shoe()
  live hold = hold_on(@shoe, stake, 500)

  <figure class.counts={@hold == :ringer}>
    <svg viewBox="-4.5 -8.3 9 9" aria-hidden="true">
      <Iron joints={@shoe.joints}/>
      <circle cx={stake.in_inches().x} cy={stake.in_inches().y} r="0.5"/>
      <polyline points={iron.center_line([@shoe.joints[0], @shoe.joints[link_count]])}/>
    </svg>
    <figcaption>{caption(@hold)}</figcaption>
  </figure>
}
