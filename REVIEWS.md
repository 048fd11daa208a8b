# Reviews

## 2027-01-09, at d98d036

One bug was found. It needs a full storage and two tabs.

### Bug: an old change that couldn't be saved silently replaces another tab's later, saved work

**Input.** Have three drafts, with the page open in tabs A and B. Draft 3 is `0.0.2-500.4.1-500.7.1-500.11.0`. Fill the site's storage. I did that with one other key, as another page on the same site could.

1. In A, change Draft 3's first strike to C6. A says that the browser won't store it.
2. In B, delete Draft 1, which makes room. Make Draft 3's first strike Soft, and press Slower twice. That's saved, with no notice, and its link ends in `0.0.0-625.4.1-625.7.1-625.11.0`.
3. In A, open Draft 2, and press Faster.

**The right answer.** Draft 3 keeps B's three changes, or the page says that the two tabs disagree before either copy is lost. They were saved, they're the later ones, and step 3 didn't touch that draft. README.md says that drafts are kept, and that other tabs share them.

**What it did.** Draft 3 became `0.24.2-500.4.1-500.7.1-500.11.0` at 100%, in B and after a reload. Neither tab showed a notice, and B's Undo was off, so its work couldn't be got back. Deleting another draft in A also overwrote what B had saved.

### For the owner to decide

Each of these was seen, and none breaks a stated rule.

- **Faster can stop well short of 150%.** Drafts of Greensleeves and Frère Jacques are refused at 120%, because of a clapper. The reason names the bell, but not which of its strikes to change.
- **A draft can lose its way back to 100%.** Take two C4s 800 ms apart to 50%, and narrow the gap four times. Faster then stops at 60%. README.md allows this.
- **A double click on an offer takes two offers.** In the ticket's arpeggio at 80%, it softened C4 and then G4, whose offer had moved under the pointer. Both can be undone.
- **The draft's controls can move while it plays.** On a phone, with the foot of the review on the screen, Slower dropped 143 px when the review found its first clash. With the Drafts panel at the top of the screen, it stayed still.
- **A link that's cut off at the end of a strike plays as a shorter take,** with no notice. One that's cut inside a strike is called damaged.
- **"Discard what's damaged" doesn't ask first,** though deleting a draft does.

### What was tried

All of it was in the built page, in Chromium. The sound wasn't listened to or measured again, and the phone was simulated.

- Over 1,400 random steps on two drafts, by mouse and by touch: tempo, gaps, bells, touches, removal, offers, Undo, walking, switching and reloading. After each, the link, the pick, the marks, the mud figures and the offers agreed with a separate model, which tried softening every strike.
- 200 key presses on a held clock, some at the edge of a clapper's return, from the named places. The lost strokes, the clear batons, the mud in the air and the review's figures agreed with that model.
- Double presses, the keys after a focused button goes off, the last page of a clash table that shrinks, and the map at four sizes.
- A second tab, a frozen one, going Back to a cached page, a full storage, a draft from before tempos, six kinds of damaged draft and eight damaged links. A draft with gaps of 13,998 ms played as one take.
- Dense takes of 240 strikes. The drum was at most 32 ms late, or 214 ms with the processor slowed four times, and a forecast took under 0.3 s.
- Three slips, planted in a scratch copy, left every claim proved: all bells fading as C4 does, offers worked out for Medium in place of Soft, and "Discard what's damaged" erasing every draft. So those are beyond the proofs. The prover did refuse a Slower button that struck a bell.

## 2027-01-09, at 880315d

This one looked at the batons, the sound and replays, where the last looked mostly at drafts. It found two small bugs, and neither loses saved work. The bug above wasn't tried again, and the page's code hasn't changed since.

### Bug: a press that slides off its baton is lost if it wavers by 10 px

**Input.** With a mouse or a finger, press the middle of E4's baton. Slide 80 px up, come 10 px back down, and let go, 70 px above where you pressed. Or slide 80 px to the right while sinking 10 px, and let go.

**The right answer.** E4 strikes with the chosen touch. README.md says, "A press that slides up or sideways off its baton is still a tap, and strikes when it's let go."

**What it did.** Nothing struck, and no take began. Both slides did strike without the waver, as did the sideways one when it sank by 9 px.

### Bug: on a phone, tapping a baton hides the worst clash in the air

**Input.** On a touch screen, at the Tower door, tap a hard C4 at 0 s, a soft C4 at 1 s and a medium E4 at 1.5 s. Lift the finger, and read "In the air" at 2 s.

**The right answer.** "The worst clash: the tierce of C4, struck 2.0 s ago, beats against the prime of E4, struck 0.5 s ago, 19 times a second." That's case 6 of the ticket at 3c799b6, and README.md says that the clash in the air names two strikes and their ages. Nothing is pointing at a baton. The page does name the worst clash after a pull, after a chord of several fingers, or once a mouse has clicked and moved away.

**What it did.** It counted 3 clashes and named none of them. It said, "E4 would make a faint clash: its prime would beat against the tierce of C4." After tapping just C4 and E4, that stayed through a scroll. 15 s later it said "E4 is clear of everything that you can hear" in place of "All is quiet", with E4's seven dashed bars still on the chart. Tapping outside the batons clears it, until the next tap on one.

### For the owner to decide

- **Dragging on the map can hold up the drum in a long take.** The take had 240 strikes over all the bells, 250 ms apart, and the drag lasted 10 s near its end. With one move for each frame, the drum was up to 135 ms late, against 16 ms when standing still. With 60 moves a second sent through the debugger, it fell 0.9 to 5.4 s behind. That may overstate a real mouse, so try one. Greensleeves was at most 48 ms late.
- **A bell can quiet the one an octave below.** Strike a hard C4, and a hard C5 about half a second later. About 2 s after the C4, the sound at C4's pitch was from 3 dB below that of C4 alone to 6 dB above it, depending on the gap. The chart's bar was the same each time.
- **A moment that's being heard can lose its stop button.** Press "Hear this moment", and walk to where another moment is the muddiest. It plays on with no button pressed, and "End this take" is off.
- **In high-contrast mode, the chart and the balance are blank.** The batons keep their marks, and the words can be read.
- **The built page is blank if it's served from a subfolder,** since it asks for `/assets/`. README.md doesn't say that it needs the top of a site.

### What was tried

All of it was in the built page, in Chromium. The phone and high-contrast mode were simulated, and the sound was measured but not listened to.

- Quick, slow, partial and repeated pulls, by mouse and by finger. A chord of four fingers. Slow pulls stayed soft on a busy page with the processor slowed four times.
- Keys before any click, and after the deletion dialog. Joining a replay, ending it, and starting one tune over another. Greensleeves kept its time and its mud in a hidden tab.
- Chords of up to 25 hard strikes. None clipped at the starting volume. At full volume, all 25 struck twice clipped for nine samples. Striking while muted, sample rates from 8 to 192 kHz, and a browser with no sound.
- Links with tracking parameters, bad escapes, huge numbers, two takes, and a bell that's repeated too soon.
- Picking strikes on the timeline at 320 px and 1,366 px wide, and the pick after undoing a removal.
- 20,000 strikes in 84 takes, without sound, still drew 60 frames a second, and the page played on after a jump of 40 days. With 500 full drafts, it opened within a second, and another tab's change held it up for 128 ms.
