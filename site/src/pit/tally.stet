// Shows how a number of throws ended.
import ../rules/verdict { Fate }

pub view FateBar(fates: List<Fate>) {
  <span class="fates" aria-hidden="true">
    for fate in Fate.all {
      <span class={fate.name} style.flex-grow={fates.count(other => other == fate)}></span>
    }
  </span>
}

// Lists every fate as a key to the colors, or else just those that happened, with their counts.
pub view FateKey(fates: List<Fate>? = none) {
  <ul class="key">
    for fate in Fate.all {
      count = fates.map(all => all.count(other => other == fate))
      if count == some(0) { continue }
      <li>
        <span class="swatch {fate.name}"></span>
        {fate.label}
        if count is some(number) { " " <b>{number}</b> }
      </li>
    }
  </ul>
}
