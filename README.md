# The Town Carillon

Play a tower of 25 undamped bells, and see which lingering overtones your next note will clash with. The page synthesizes all of its sound, and needs no server. It's written in Stet, whose pages are experimental, and it has only been tried in Chromium.

    stet run --watch         # serves it at http://127.0.0.1:8080
    stet prove               # proves the claims
    stet test --scripts      # runs the tests, many of which need Chromium
    stet release --scripts   # writes the site to site/dist

The built page has to be served from the top of a site.

## Playing

- **Pull a baton down** to strike its bell. A quicker pull strikes harder. You can also tap a baton, or use the keys Z to M and Q to I, with the sharps in the row above each. Those strike with the touch that you've chosen.
- **Batons turn yellow, orange and red** when a stroke with that touch would clash with what's ringing. Point at one to see why.
- **Walk round the square** by dragging on the map, or with the arrow keys once it has the focus. The heavy bells hang on the west side, the fountain drowns quiet high overtones, and the arcade muffles high ones.
- **The review** marks up to three of a take's muddiest moments, with the bells to blame and the strikes in each clash. You can hear a take or a moment again, or copy a link that plays the take. If the browser won't copy it, the page says so and shows the whole link, until you dismiss it or ask for another.
- **The drum** plays four tunes, and you can play along.
- **Rework a take** to correct it strike by strike in a draft, or try it at another tempo, with a forecast of what would clash.

## Reworking a take

- "Rework this take" copies the reviewed take into a new draft. If that take is under way, it's ended first, which stops the drum. The draft's number is one above the highest that you have, and its name ends with the take's whole name, as in "Draft 2: Draft 1: Greensleeves". It stays open while you play or walk. Deleting it has to be confirmed.
- Pick a strike on the timeline, from the list, or with the arrows beside it. The batons' keys still play meanwhile. You can give it another touch or bell, remove it, or widen or narrow the written gap before it by 100 ms, which moves all that follow. Narrowing stops at no gap, and the first strike has none. Strikes keep their order, and times count from the first that's left.
- A strike stays picked through its changes. Once it's removed, the next is picked, or else the last.
- A draft's tempo starts at 100%. "Slower" and "Faster" move it by 10, from 50% to 150%, and each is off at its end. A press is an ordinary change, which marks no strike and leaves the same one picked.
- A strike is played at its written time × 100 ÷ the tempo, to the nearest millisecond, with halves rounded up. The tempo never alters the written times. The forecast, the advice, the times and gaps that are shown, playing and links all go by the times as played. So at 80% Widen and Narrow move the later strikes by 125 ms, and their tooltips say so, with "about" at a tempo where that isn't a whole number.
- A change, of a strike or of the tempo, is refused with the reason if a bell would strike before its clapper is back, if a gap would be 14 s or more, or if no strike would be left. That goes by the times as played, and not by those at 100%. So a slowed draft can be given a quick repeat that then keeps it from going back to 100%, and likewise a long gap in a quickened one. Neither a refusal nor a change that alters nothing is a step for Undo. Each draft has its own history, which lasts until a reload, or until another tab changes that draft.
- A refusal for a clapper or a gap names its two strikes, by their numbers in the list as it stands, and says how far apart they would be played. If several pairs are at fault, it names the one whose later strike comes first. The same strike stays picked. A refusal goes if another tab changes that draft.
- The forecast is the review that the draft would get where you stand now, in a tower that was silent before it. "Worst mud 46 → 35" judges the first copy and the present draft in that way, with 0 for no clash. The first copy is always at 100%. Their outlines share both scales, and each counts from its own first strike. A strike is marked while its touch or bell differs from the first copy's.
- The forecast is worked out in the background, so the last one stays on show for a moment after a change, a walk or a switch. An offer can't be taken until the forecast is of the present draft.
- The advice offers up to three strikes, each of which would lower the chosen moment's figure if it alone were Soft. The lowest figure comes first, and ties are in the draft's order. Taking an offer is an ordinary change, and leaves the same strike picked.
- "Play this draft" has the drum play it as it is then, as a real take with the draft's name. Its "Copy a link" works as a take's does.
- Drafts, with their tempos and first copies, are kept in this browser, and the highest-numbered is open after a reload. One that was saved before there were tempos opens at 100%. If the browser won't store one, the page says so, keeps it until the page is closed, and tries again at each change. A damaged draft gets a notice, and is left as it is until you discard it. The others still open, and other tabs share them all.
- If another tab has changed or deleted a draft whose change here is unsaved, the other tab's work stands. As soon as this tab learns of that, its version becomes a new draft, numbered as usual, with its tempo and first copy and no history. It's open if that version was, and a notice says so until it's dismissed. If there's still no room, it's kept as any unsaved draft is. No draft is added if both tabs made the same change, or if this one's was undone.

These must always hold:

- Every draft can be played just as written, at its tempo. From silence, with every note on time, its take has exactly the moments and clashes that were forecast for that place.
- Going to another tempo and straight back leaves the draft exactly as it was.
- A draft's tempo never changes a strike's bell, touch or order, nor any other draft, tune or take.
- Changing a draft never sounds a bell, and never alters a take, a tint or what's in the air.
- A change that couldn't be saved never replaces what another tab has saved since.
- The two strikes that a refusal names really would break the rule that it gives.
- The review and the air report only clashes between strikes that really occurred.
- An open draft doesn't make the batons or the drum lag.

## How a bell fades

Each overtone fades steadily at its own rate, and faster for each lighter bell. The rate goes up in even steps from C4 to C6, where it's 2.5 times as fast, and is rounded down to 0.01 dB a second. These levels are for a hard stroke, before any is lost on the way to you. A medium stroke starts 4 dB lower, and a soft one 11 dB.

| Overtone | Semitones from the note | Starts at, in dB | C4 loses, in dB a second | C6 loses |
|-|-|-|-|-|
| hum | -12 | 68 | 3.2 | 8 |
| prime | 0 | 71 | 5.6 | 14 |
| tierce | 3 | 72 | 4.7 | 11.75 |
| quint | 7 | 52 | 8 | 20 |
| nominal | 12 | 75 | 7.6 | 19 |
| twelfth | 19 | 65 | 13 | 32.5 |
| top octave | 24 | 61 | 19 | 47.5 |

## How the drum keeps time

These rules hold for tunes, for links, for drafts, and for takes and moments that are heard again.

- Each note is due at its written time, counted from when the first note sounded. It sounds then, or as soon afterward as the page and its clapper allow.
- Notes keep their order. None sounds early, and none is dropped.
- A late note doesn't change when the later ones are due, even if it was late because it waited for its clapper. So small delays never add up, however long the tune is.
- The one exception is a note that sounds more than a second late, as when a laptop has slept. The rest are then counted from that note, so that they don't all come at once.
- A bell never strikes before its clapper is back, even while the drum is catching up. So a bell that's repeated as fast as its clapper allows can't make up a delay until it has a longer gap.
- The review shows each strike at the time when it really sounded.

## Where the brief was silent

- Two overtones clash when they're a semitone apart and both are louder than the noise at their own pitch, where you stand. Each bell has seven. The levels are a plausible model, and weren't measured from real bells. With the volume high, you may hear a tail that the page counts as lost in the town's murmur.
- The noise is the town's murmur of 26 dB. From F♯5 up, the fountain adds 1 dB for each meter that you go within 18 m of it. For each semitone below F♯5 the noise is 0.6 dB less, but never less than the murmur. The chart, tints, clashes, balance and review all go by that.
- A clapper takes from 720 ms down to 120 ms to return, counted from the strike, whether or not its key is held. A stroke that comes too soon is lost. The drum waits for the clapper instead.
- A phone allows no sound until a finger has lifted, and may pause it later, as for a call. Bells go on fading meanwhile. Within 0.2 s of the sound's return, by a touch or by itself, each overtone is where the chart has it, even if it was struck during the pause. A pause never takes a ring below the chart.
- If bells were ringing in a pause of over 0.2 s, the square's echoes are left out for 1.6 s after it, since they'd be those of the old sound. A stall that the browser doesn't report is made up once it comes to 0.2 s, if the page is showing.
- A full pull strikes when the hand is 40 px below the highest that it has been, and is never also a tap. Any other press is a tap if it ever goes above or beside its baton, or if it never sinks 10 px below where it began. A tap strikes once, when it's let go, however the hand has wavered. What's left is half a pull, which is silent, as is a press that the browser cancels. This goes for a mouse and a finger.
- A baton is explained while a mouse is over it, a finger is down on it, or it has the focus that the keyboard brought there. The latest of those counts, and with none the words and the chart describe the air. Once any baton is pressed, the focus explains nothing until the next Tab.
- With forced colors, as in high-contrast mode, the chart has minor thirds in teal, other overtones in the text's color, beating in red stripes and a baton's bars dashed, and its key shows all four. The chosen moment has a thick edge. Batons show their clashes by their marks.
- Keys go by position, and keep their US labels. So on a German keyboard, the baton marked Z is played by Y.
- Tints are for the chosen touch, though a pull may strike harder. So a quick pull can be harsher than its tint, and by the fountain or in the arcade it can make a very faint clash from a clear baton.
- A tint warns of a strike that hasn't happened, so it names only the one that has. A reported *clash*, in the air or in the review, names two. The one in the air gives each strike's age to a tenth of a second, and its panel keeps one height whatever it says.
- A bell that's struck again still has one of each overtone, which belongs to the strike that left it loudest. So a baton may warn of a clash that its bell is already making, and that a softer stroke won't add to.
- Overtones of two bells at one pitch can add or partly cancel, while the chart shows only the louder.
- A link that's cut off at the end of a strike plays as a shorter take.
- You face north, so the heavy bells sound to the left of the light ones, and closer together from further away. Once you've struck a bell, the fountain is heard within 18 m of it, which is where it drowns overtones.
- The review is worked out for where you stand now, so you can compare places. Its moments are at the times of strikes, and at least 1.5 s apart. Each clash counts for both of its bells, so their shares add up to more than 100%. "Hear this moment" begins at the first strike in any of the moment's clashes.
- A take ends after 14 s without a strike, after 240 strikes, when the drum starts or stops, or when you end it. Its bells ring on, and may be named in the next take. Takes don't outlast a reload, so keep one as a link or a draft.

## The rules, and how they're checked

The rules are in site/src/rules/, which has no state or views. carillon.stet and drafts.stet hold the state, sound.stet and synth.stet make the sound, and most of the other files each draw one part of the page.

These gaps apply to all of the rules below:

- **The controls and the display are only tested.** That covers whether a key, baton or button acts on the right bell, take or draft, and whether the page shows the right words, figures and pictures for where you stand.
- **The model of the sound is mostly only tested.** The proofs take as given each clapper's time, each overtone's level as it fades, what each place takes from the sound, the noise from F♯5 up, and how clashes add up to mud.
- **What you hear is only tested.** The proofs stop where the page asks the browser for a tone. Those about what a control can't do also rely on Stet's experimental model of a page.
- **Saving is mostly only tested.** Nothing proves that a draft is stored, or comes back the same. A browser has no lock on its storage, so if two tabs save one draft within a few milliseconds, one change may be lost.

### Playing

| Rule | Proved | Only tested |
|-|-|-|
| A bell can't strike again until its clapper returns. | A stroke is lost if its clapper isn't back. Otherwise it strikes, provided that the clock hasn't gone backward. A heavier clapper is slower. The page asks for one sound for each strike, and has no other way to sound a bell. | That strikes don't pile up while a phone holds the sound back. |
| A tap strikes once, however the hand wavers. | A press that has struck as a full pull is never a tap. Any other is a tap once it has slid off its baton, whatever it does next. | Where a baton's edges are, and the 10 px and the 40 px. That letting go of a tap strikes, and that half a pull doesn't. |
| Releasing a key never cuts off its ring. | No strike is ever forgotten, even when a take ends. Every overtone that can still be heard is tracked, from its bell's loudest strike. A softer stroke doesn't quiet a louder ring. Only walking, the volume slider and catching up after a pause can use the code that turns a ring down. | That a bell goes on shining and sounding after you let go, the drum stops or a take ends. That after a pause it's as loud as the chart shows. |
| Warnings use only overtones that you can still hear. | Each warning is about a real strike's overtone that's above the noise at its pitch, where you stand. Below F♯5 that noise falls by 0.6 dB a semitone, as far as the murmur. A baton is clear just when it has no warnings. If you strike it then with the chosen touch, every warning comes true at least as loudly, and the stroke is in no other clash. | Whether a tinted baton is yellow, orange or red. |
| Each overtone fades at its own rate, and faster for each lighter bell. | A bell's overtones are all given different rates. A lighter bell's are faster, and C6's are 2.5 times C4's. An overtone never grows louder by itself. | That the levels really fall at those rates. The figures in "How a bell fades" are checked exactly for every bell, overtone and touch. |
| Every reported clash names two strikes that really occurred. | Each clash, in the air or in the review, is between real strikes of two different bells, whose overtones are a semitone apart and can both be heard. No such pair of tracked overtones is left out. A draft's strikes only count once they're played. | That no clash is counted twice. |
| The review marks the muddiest moments and the bells responsible. | There are up to three moments, muddiest first, each at a strike and at least 1.5 s apart. A muddy strike goes unmarked only if a moment that's at least as muddy is within 1.5 s, or three moments are at least as muddy. The bells with the largest shares are blamed, up to three, largest first. "Hear this moment" includes every strike in the moment's clashes. | That no instant between strikes is muddier than the first moment. That hearing a moment again makes the same clashes. |
| Each strike belongs to one take, unless it's in a replay that nobody has joined. | A take has 1 to 240 strikes in a row, with no gap of 14 s, and no two overlap. A strike joins the latest take, or begins a new one if that has been ended, is full or has died away. A take that has ended never changes. | That the drum ends a take, and that a take's link reads back the same. |
| The drum's small delays never add up. | If a note is at most a second late, the next is timed from when it was due. After the first note, or one that's over a second late, the next is timed from when it sounded. | That the drum follows that timing, waits for each clapper and plays every note in order. That the review has each strike at the time when it sounded. |

### Drafts

| Rule | Proved | Only tested |
|-|-|-|
| Every draft can be played just as written, at its tempo. | As it's played, a draft has 1 to 240 strikes in order, with no gap of 14 s and no bell before its clapper is back. That holds for a reopened draft too. | That from silence it makes one take, with just the moments and clashes that were forecast. That the drum plays it as it was when it began. |
| A change does just what was asked, or is refused. | A change to a strike does exactly what "Reworking a take" says, and leaves the tempo and the first copy alone. It's refused just when the result couldn't be played at the draft's tempo. Nothing changes then. The two strikes that it names, by their places before the change, would be that far apart and would break that rule, and no pair at fault ends sooner. | The refusal's words, Undo, and which strikes are marked. |
| A draft is a numbered copy of a take, and deleting it has to be confirmed. | Given your drafts' numbers, a new draft takes one above the highest. "Delete this draft" deletes nothing without a yes. | That the copy matches the take. That nothing else loses a draft. "Discard what's damaged" doesn't ask first. |
| An unsaved change never replaces another tab's saved work. | The page only writes or erases a draft once a check has found that no other tab has changed it. Renumbering a draft gives it the number above the highest, and changes nothing else. | That the check is right, and that the unsaved version is kept and announced. |
| A tempo changes the strikes' timing, and nothing else. | A new draft is at 100%, and a press moves it by 10, within 50% to 150%. Each strike keeps its bell, touch and order, and is played at its written time × 100 ÷ the tempo, to the nearest millisecond with halves up. The written times and the first copy don't change. A press is refused, as any change is, just when the result couldn't be played. After one press, the opposite one always restores the draft exactly. | Going several steps and back. That the pick and the other drafts stay as they are. That the drum and links go by the times as played. That older drafts open at 100%. |
| Changing a draft never sounds a bell, or alters a take, a tint or the air. | Picking or changing a strike, changing the tempo, Undo and taking an offer can't strike a bell, end a take, move you, or choose the batons' touch or the reviewed take. | That deleting a draft does none of those. |
| The forecast and its advice are right for the draft. | Its moments are those that the review would find in the draft as played, from silence. Each "Worst mud" is the highest figure at any strike of that copy. Among the strikes in the moment's clashes, the offers are those with the lowest figures, up to three, lowest first and with ties in the draft's order. Each offer's figure is below the moment's. | That an offer's figure is what softening that strike really leaves, and so that it helps. That softening a strike in none of the clashes can't help. The outlines. |

### The tests

The tests compare the review, the takes, a draft's changes, the advice and two tabs' saving with slow, plain models on generated playing, and read the page's figures and drawings back. Three scripts record the built page in Chromium. The sound was checked by their measurements, and not by ear.

- test/sound.py measures the minor third, the fading and the volume. It checks that batons, the drum and takes leave a ring just as it is under a key that's never let go.
- test/square.py compares each overtone of every bell with the chart, to 0.4 dB, from 50 places. It measures each bell's left and right placing from six. Those two leave out the echoes, the limiter and the shimmer. The fountain is measured by thirds of an octave from C3 to C6, at 48 kHz, and one tone of the clank is measured too.
- test/pauses.py holds back and pauses the sound in several ways, and compares what's heard afterward with the same playing unpaused. That leaves out the limiter, which takes about 0.1 s to let go if it was holding down a huge chord. The pauses are simulated, and haven't been tried on a real phone.

test/drafts.py checks that playing neither works out nor redraws a draft of 240 strikes, that bells still sound and the tempo can be changed while a forecast is slow to come, and that drafts work in a browser with no storage and no worker. Without a worker, the forecast is made on the page's own thread, so a change to a long draft can hold the drum up briefly.

test/contrast.py takes pictures of the built page with forced colors, light and dark. It measures the contrast of every text and every kind of drawing, with a take and a draft on show, and compares the chart's bars with each other and with its key. The colors are Chromium's simulated ones, and no real high-contrast theme was tried.

test/sharing.py asks for links while the clipboard copies, refuses or is missing, and compares what's shown with a plain model.

test/drum.py plays the built page on a simulated clock, with stalls and someone playing along, and compares the time of every strike with a plain model of the drum's rules. slow/real_time.py plays two long links in real time. It takes over a minute, so run it by hand, with `stet build && SITE=site/tmp/site slow/real_time.py`.

## Stet's parts

The page uses the look, icons, toasts, extra/data_table, extra/undo, widgets/list_keys, and widgets/dialog to confirm a deletion. A link that wasn't copied is shown in the panel that asked for it, since the page can't take a toast back when another link is asked for. It leaves out:

- widgets/shortcuts, which names keys by their letters, where the batons need keys by their position.
- extra/gestures, which merges fingers into one pan or pinch, where each finger has to pull its own baton.
- widgets/tooltips, since a box would cover the neighboring batons. A baton is explained under the chart.
- widgets/tabs, since the review and the open draft both stay on the page with the map beside them.
- widgets/combobox, for picking a strike or a bell, since the keys that you'd type play the batons.
- extra/zoomable, since the timeline's presses pick strikes, and the list reaches those that overlap.
- storage's slot, where one damaged draft would cost them all, and its records, which load and save after a wait. Each draft has its own key in `Storage`.
