# Reviews

## 2027-01-09, at d98d036

One bug was found. It needs a full storage and two tabs.

### Bug: an old change that couldn't be saved silently replaces another tab's later, saved work

**Input.** Have three drafts, with the page open in tabs A and B. Draft 3 is `0.0.2-500.4.1-500.7.1-500.11.0`. Fill the site's storage. I did that with one other key, as another page on the same site could.

1. In A, change Draft 3's first strike to C6. A says that the browser won't store it.
2. In B, delete Draft 1, which makes room. Make Draft 3's first strike Soft, and press Slower twice. That's saved, with no notice, and its link ends in `0.0.0-625.4.1-625.7.1-625.11.0`.
3. In A, open Draft 2, and press Faster.

**The right answer.** Draft 3 keeps B's three changes, or the page says that the two tabs disagree before either copy is lost. They were saved, they're the later ones, and step 3 didn't touch that draft. README.md says that drafts are kept, and that other tabs share them.

**What it did.** Draft 3 became `0.24.2-500.4.1-500.7.1-500.11.0` at 100%, in B and after a reload. Neither tab showed a notice, and B's Undo was off, so its work couldn't be got back. Deleting another draft in A also overwrote what B had saved.

### For the owner to decide

Each of these was seen, and none breaks a stated rule.

- **Faster can stop well short of 150%.** Drafts of Greensleeves and Frère Jacques are refused at 120%, because of a clapper. The reason names the bell, but not which of its strikes to change.
- **A draft can lose its way back to 100%.** Take two C4s 800 ms apart to 50%, and narrow the gap four times. Faster then stops at 60%. README.md allows this.
- **A double click on an offer takes two offers.** In the ticket's arpeggio at 80%, it softened C4 and then G4, whose offer had moved under the pointer. Both can be undone.
- **The draft's controls can move while it plays.** On a phone, with the foot of the review on the screen, Slower dropped 143 px when the review found its first clash. With the Drafts panel at the top of the screen, it stayed still.
- **A link that's cut off at the end of a strike plays as a shorter take,** with no notice. One that's cut inside a strike is called damaged.
- **"Discard what's damaged" doesn't ask first,** though deleting a draft does.

### What was tried

All of it was in the built page, in Chromium. The sound wasn't listened to or measured again, and the phone was simulated.

- Over 1,400 random steps on two drafts, by mouse and by touch: tempo, gaps, bells, touches, removal, offers, Undo, walking, switching and reloading. After each, the link, the pick, the marks, the mud figures and the offers agreed with a separate model, which tried softening every strike.
- 200 key presses on a held clock, some at the edge of a clapper's return, from the named places. The lost strokes, the clear batons, the mud in the air and the review's figures agreed with that model.
- Double presses, the keys after a focused button goes off, the last page of a clash table that shrinks, and the map at four sizes.
- A second tab, a frozen one, going Back to a cached page, a full storage, a draft from before tempos, six kinds of damaged draft and eight damaged links. A draft with gaps of 13,998 ms played as one take.
- Dense takes of 240 strikes. The drum was at most 32 ms late, or 214 ms with the processor slowed four times, and a forecast took under 0.3 s.
- Three slips, planted in a scratch copy, left every claim proved: all bells fading as C4 does, offers worked out for Medium in place of Soft, and "Discard what's damaged" erasing every draft. So those are beyond the proofs. The prover did refuse a Slower button that struck a bell.
