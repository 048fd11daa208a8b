// Sends a take to a friend in a link, and puts one that's been sent on the drum.
import browser
import icons { Icon }
import router
import widgets/toasts
import ./rules/links
import ./rules/tower { Strike }
import ./rules/tunes { Tune }

pub live sent_tune = read_link(router.query("take"))
pub live is_link_broken = router.query("take") is not none and @sent_tune is none

fn read_link(text: Text?) -> Tune? {
  Tune { title: "A friend's take", pegs: try links.parse(try text) }
}

action copy_link(strikes: List<Strike>) {
  skip if running

  here = window.location
  link = "{here.origin}{here.pathname}?take={links.write(tunes.pegs_for(strikes))}"
  if await Clipboard.write(link) {
    toasts.show("Copied a link that plays this take.", kind: :success)
  } else {
    toasts.show("This browser wouldn't copy the link.", kind: :error)
  }
}

pub view ShareButton(strikes: List<Strike>) {
  <button class="small" on.click={copy_link(strikes)}>
    <Icon name={icons.link}/>"Copy a link"
  </button>
}
