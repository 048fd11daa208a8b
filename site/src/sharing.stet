// Sends a take or a draft to a friend in a link, and puts one that's been sent on the drum.
import browser
import icons { Icon }
import router
import widgets/toasts
import ./rules/links
import ./rules/pegs { pegs_for }
import ./rules/tower { Strike }
import ./rules/tunes { Tune }

pub live sent_tune = read_link(router.query("take"))
pub live is_link_broken = router.query("take") is not none and @sent_tune is none

pub table Subject | noun: Str {
  a_take          | "take"
  a_draft         | "draft"
}

// The link that the browser wouldn't copy. It outlasts the review of its take, or its draft.
var uncopied: (Subject, Text)? = none

fn read_link(text: Text?) -> Tune? {
  claim if result is some(tune) {
    every peg in tune.pegs { 0 <= peg.gap < 14_000 }
  }

  Tune { title: "A friend's take", pegs: try links.parse(try text) }
}

action copy_link(subject: Subject, strikes: List<Strike>) {
  skip if running

  @uncopied = none
  here = window.location
  link = "{here.origin}{here.pathname}?take={links.write(pegs_for(strikes))}"
  if await Clipboard.write(link) {
    toasts.show("Copied a link that plays this {subject.noun}.", kind: :success)
  } else {
    @uncopied = (subject, link)
  }
}

pub view ShareButton(subject: Subject, strikes: List<Strike>) {
  <button class="small" on.click={copy_link(subject, strikes)}>
    <Icon name={icons.link}/>"Copy a link"
  </button>
}

pub view UncopiedLink(subject: Subject) {
  (asked_for, link) = @uncopied else return

  if asked_for != subject { return }

  <div class="uncopied">
    <p role="alert">"This browser wouldn't copy the link, so here it is to copy by hand."</p>
    <button class="small" on.click={@uncopied = none}>"Dismiss this link"</button>
    // Taking the focus brings it into view and selects it, which a keyboard couldn't otherwise do.
    <code id="uncopied-link" tabindex="0" autofocus on.focus={select_link()}>{link}</code>
  </div>
}

fn select_link() {
  shown = document.get_element_by_id("uncopied-link") else return
  if document.get_selection() is some(selection) { selection.select_all_children(shown) }
}
