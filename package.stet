stet 56 sha384:658c0ceddce032c2ec93ad0d6c2df790ca35b82e3f3ce2910de0543e517042ed50e513aa28f6096ac7d51be6bb79e9c1

// The sites that the page may load from or send to. It checks each address against this as it runs (stet doc NEEDS, Pages).
limits site
  may connect to self

  // There's no damper. These five functions are the rest of the page's only ways to the speakers,
  // and the claims in app.stet say which handlers may reach each one.
  only site/src/sound, site/src/synth may use Media
  only site/src/sound may use site/src/synth.stet
  only site/src/sound may use site/src/sound.stet except site/src/sound.volume_percent, site/src/sound.prepare, site/src/sound.ring, site/src/sound.hear_from, site/src/sound.set_volume, site/src/sound.wake

  // A draft's tower is imagined, so it's kept from the review, the air and the tints.
  only site/src/workshop, site/src/editor, site/src/forecaster may use site/src/drafts.stet
  only site/src/workshop, site/src/drafts may use site/src/shelf.stet
  only site/src/workshop, site/src/rules/ may use site/src/rules/score.Score.of

  // The shelf alone decides when a draft is read, written or erased. Its changes go through
  // drafts.stet, which has to follow the news that they bring.
  only site/src/shelf may use site/src/draft_store.stet
  only site/src/drafts may use site/src/shelf.stet except site/src/shelf.all, site/src/shelf.damaged, site/src/shelf.is_saved

ui site/
