// Sends the shoe to a friend in a link, and takes in one that a friend has sent.
import browser
import icons { Icon }
import router
import widgets/toasts
import ../parts/iron { Thumbnail }
import ../rooms
import ../rules/shoe { Shoe }
import ../rules/stamp
import ./workshop

live sent_stamp = router.query("shoe")

pub live friends_shoe: Shoe? = if @sent_stamp is some(text) { stamp.read_shoe(text) } else { none }

action copy_link() {
  skip if running

  link = "{window.location.origin}{window.location.pathname}?shoe={stamp.write(workshop.shoe.bar)}"
  if await Clipboard.write(link) {
    toasts.show("Link copied. Whoever opens it can play against this shoe.", kind: :success)
  } else {
    toasts.show("This browser wouldn't copy it, so here's the link: {link}", duration: 0s)
  }
}

pub view ShareButton() {
  <button on.click={copy_link()}><Icon name={icons.link}/>"Challenge a friend"</button>
}

// A link never replaces the player's own shoe unasked.
pub view Delivery() {
  if @friends_shoe is some(shoe) {
    <section class="panel delivery">
      <Thumbnail joints={shoe.joints} finish={:red}/>
      <h2>"A friend sent you a shoe"</h2>
      <div class="pair">
        <button on.click={workshop.start_from(shoe.bar)}>"Put it on the anvil"</button>
        <button on.click={rooms.enter(:game)}>"Play against it"</button>
      </div>
    </section>
  } else if @sent_stamp is not none {
    <p class="alert danger">
      "The shoe in that link was refused. It's damaged, or breaks the rules."
    </p>
  }
}
