# The Town Carillon

This page lets you play a tower of 25 bells from a keyboard of wooden batons, and shows which lingering overtones your next note will clash with. Nothing damps the bells, so every note has to live with the ones before it. You can walk round the square to hear them from other places, review what you played, and rework it until it's clearer.

The page synthesizes all of its sound, and needs no server. It's written in Stet, whose pages are experimental, and it has only been tried in Chromium.

## Running it

    stet run --watch         # serves it at http://127.0.0.1:8080
    stet prove               # proves the claims
    stet test --scripts      # runs the tests, many of which need Chromium
    stet release --scripts   # writes the site to site/dist

The built page has to be served from the top of a site.

The page has a few words of its own.

- A **touch** is how hard a bell is struck, which is Soft, Medium or Hard.
- Two overtones **clash** when they're a semitone apart and you can hear both. **Mud** adds up all the clashes at one time, and loud ones count the most.
- A **take** is one stretch of playing. Its **review** marks its muddiest **moments**.
- **The drum** plays the bells by itself, as the pegged barrel of a real carillon does.
- A **draft** is a copy of a take that you can change. Its **forecast** is the review that it would get, and each of its **offers** is a strike that it would help to make Soft.

### An example

1. Run `stet run --watch`, and open <http://127.0.0.1:8080/?take=0.0.2-1000.7.1-1000.4.1>.
2. Press "A friend's take". The drum plays a hard C4, a medium G4 and a medium E4, a second apart.
3. Read the review, which says "3 strikes in 2.0 s". Its one moment is "At 2.0 s" with "mud 20", and it blames E4, C4 and G4.
4. Press "Rework this take". A draft opens, and its forecast says "Worst mud 20 → 20". The first figure is for the take as it was copied, and the second is for the draft as it is now.
5. Press the offer "Soften C4 at 0.0 s", which "would leave mud 14". The forecast now says "Worst mud 20 → 14".

## What's proved, and what's only tested

Four gaps apply to every proof below.

- The controls and the display are only tested. That covers whether a key, baton or button acts on the right bell, take or draft, and whether the page shows the right words, figures and pictures for where you stand.
- The model of the sound is mostly only tested. The proofs take as given each clapper's time, each overtone's level as it fades, what each place takes from the sound, the noise from F♯5 up, and how clashes add up to mud.
- What you hear is only tested, since the proofs stop where the page asks the browser for a tone. Those about what a control can't do also rely on Stet's experimental model of a page.
- Saving is mostly only tested. Nothing proves that a draft is stored, or that it comes back the same.

Each rule in the next two tables must always hold.

### Playing

| Rule | This is proved | This is only tested |
|-|-|-|
| A bell can't strike again until its clapper returns. | A stroke is lost if its clapper isn't back. Otherwise it strikes, provided that the clock hasn't gone backward. A heavier clapper is slower. The page asks for one sound for each strike, and has no other way to sound a bell. | Strikes don't pile up while a phone holds the sound back. |
| A tap strikes once, however the hand wavers. | A press that has struck as a full pull is never a tap. Any other is a tap once it has slid off its baton, whatever it does next. | A baton's edges and the distances in "The batons" are right. Letting go of a tap strikes, and half a pull doesn't. |
| Releasing a key never cuts off its ring. | No strike is ever forgotten, even when a take ends. Every overtone that can still be heard is tracked, from its bell's loudest strike. A softer stroke doesn't quiet a louder ring. Only walking, the volume slider and catching up after a pause can use the code that turns a ring down. | A bell goes on shining and sounding after you let go, the drum stops or a take ends. After a pause, it's as loud as the chart shows. |
| Warnings use only overtones that you can still hear. | Each warning is about a real strike's overtone that's above the noise at its pitch, where you stand. Below F♯5 that noise falls by 0.6 dB a semitone, as far as the town's murmur. A baton is clear just when it has no warnings. If you strike it then with the chosen touch, every warning comes true at least as loudly, and the stroke is in no other clash. | A tinted baton has the right one of its three colors. |
| Each overtone fades at its own rate, and faster for each lighter bell. | A bell's overtones are all given different rates. A lighter bell's are faster, and C6's are 2.5 times C4's. An overtone never grows louder by itself. | The levels really fall at those rates. The figures in "The bells" are checked exactly for every bell, overtone and touch. |
| Every reported clash names two strikes that really occurred. | Each clash, in the air or in the review, is between real strikes of two different bells, whose overtones are a semitone apart and can both be heard. No such pair of tracked overtones is left out. A draft's strikes only count once they're played. | No clash is counted twice. |
| The review marks the muddiest moments and the bells responsible. | There are up to three moments, muddiest first, each at a strike and at least 1.5 s apart. A muddy strike goes unmarked only if a moment that's at least as muddy is within 1.5 s, or three moments are at least as muddy. The bells with the largest shares are blamed, up to three, largest first. "Hear this moment" includes every strike in the moment's clashes. | No instant between strikes is muddier than the first moment. Hearing a moment again makes the same clashes. |
| Each strike belongs to one take, unless it's in a replay that nobody has joined. | A take has 1 to 240 strikes in a row, with no gap of 14 s, and no two overlap. A strike joins the latest take, or begins a new one if that has been ended, is full or has died away. A take that has ended never changes. | The drum ends a take, and a take's link reads back the same. |
| The drum's small delays never add up, however long the tune is. | If a note is at most a second late, the next is timed from when it was due. After the first note, or one that's over a second late, the next is timed from when it sounded. | The drum follows that timing, waits for each clapper and plays every note in order. The review has each strike at the time when it really sounded. |

### Drafts

| Rule | This is proved | This is only tested |
|-|-|-|
| Every draft can be played just as written, at its tempo. | As it's played, a draft has 1 to 240 strikes in order, with no gap of 14 s and no bell before its clapper is back. That holds for a reopened draft too. | From silence, with every note on time, it makes one take with exactly the moments and clashes that were forecast for that place. The drum plays it as it was when it began. |
| A change does just what was asked, or is refused. | A change to a strike alters the written strikes just as "Changing a draft" says, and leaves the tempo and the first copy alone. It's refused just when the result couldn't be played at the draft's tempo, and nothing changes then. | Undo takes a change back, and the right strikes are marked. |
| The two strikes that a refusal names really would break the rule that it gives. | They're named by their places in the list as it stands. They would be played as far apart as the refusal says, and would break that rule. No pair at fault ends sooner. | The refusal is put into the right words. |
| A draft is a numbered copy of a take, and deleting it has to be confirmed. | Given your drafts' numbers, a new draft takes one above the highest. "Delete this draft" deletes nothing without a yes. | The copy matches the take, and nothing else loses a draft. |
| A change that couldn't be saved never replaces what another tab has saved since. | The page only writes or erases a draft once a check has found that no other tab has changed it. Renumbering a draft gives it the number above the highest, and changes nothing else. | The check is right, and the unsaved version is kept and announced. |
| A tempo changes the strikes' timing, and nothing else. Going to another and straight back leaves the draft exactly as it was. | A new draft is at 100%, and a press moves it by 10, within 50% to 150%. Each strike keeps its bell, touch and order, and is played at its written time × 100 ÷ the tempo, to the nearest millisecond with halves up. The written times and the first copy don't change. A press is refused just when the result couldn't be played. After one press, the opposite one always restores the draft exactly. | Going several steps and back restores it too. The pick stays as it is, and so does every other draft, tune and take. The drum and links go by the times as played. A draft that was saved before there were tempos opens at 100%. |
| Changing a draft never sounds a bell, or alters a take, a tint or the air. | Picking or changing a strike, changing the tempo, Undo and taking an offer can't strike a bell, end a take, move you, or choose the batons' touch or the reviewed take. | Deleting a draft does none of those. |
| The forecast and its offers are right for the draft. | Its moments are those that the review would find in the draft as played, from silence. Each "Worst mud" is the highest figure at any strike of that copy. Among the strikes in a moment's clashes, the offers are those with the lowest figures, up to three, lowest first and with ties in the draft's order. Each offer's figure is below the moment's. | An offer's figure is what making that strike alone Soft really leaves, so it helps. Softening a strike in none of the clashes can't help. The outlines of the mud are right. |
| An open draft doesn't make the batons or the drum lag. | Nothing about this is proved. | Playing neither works out nor redraws a draft of 240 strikes. Bells still sound, and the tempo can be changed, while a forecast is slow to come. |

### How it's tested

The tests compare the review, the takes, a draft's changes, the offers and two tabs' saving with slow, plain models on generated playing, and read the page's figures and drawings back. The scripts run the built page in Chromium. The sound was checked by their measurements, and not by ear.

- test/sound.py measures the minor third, the fading and the volume. It checks that batons, the drum and takes leave a ring just as it is under a key that's never let go.
- test/square.py compares each overtone of every bell with the chart, to 0.4 dB, from 50 places, and measures each bell's left and right placing from six. Those two leave out the echoes, the limiter and the shimmer. It also measures the fountain by thirds of an octave from C3 to C6, at 48 kHz, and one tone of the clank.
- test/pauses.py holds back and pauses the sound in several ways, and compares what follows with the same playing unpaused. That leaves out the limiter, which takes about 0.1 s to let go after a huge chord. The pauses are simulated, and haven't been tried on a real phone.
- test/drafts.py checks the rule about lag, and that drafts work in a browser with no storage and no worker.
- test/contrast.py takes pictures with forced colors, light and dark, with a take and a draft on show. It measures the contrast of every text and every kind of drawing, and compares the chart's bars with each other and with its key. The colors are Chromium's simulated ones, and no real high-contrast theme was tried.
- test/sharing.py asks for links while the clipboard copies, refuses or is missing, and compares what's shown with a plain model.
- test/drum.py plays on a simulated clock, with stalls and someone playing along, and compares the time of every strike with a plain model.
- slow/real_time.py plays two long links in real time. It takes over a minute, so run it by hand, with `stet build && SITE=site/tmp/site slow/real_time.py`.

## The rest of the rules

### The batons

- Pulling a baton down strikes its bell, and a quicker pull strikes harder. A tap or a key strikes with the touch that you've chosen.
- The keys are Z to M and Q to I, with the sharps in the row above each. They go by position and keep their US labels, so on a German keyboard the baton marked Z is played by Y.
- A full pull strikes when a mouse or a finger is 40 px below the highest that it has been. Any other press is a tap if it ever goes above or beside its baton, or if it never sinks 10 px below where it began. A tap strikes when it's let go. What's left is half a pull, which is silent, as is a press that the browser cancels.
- A clapper takes from 720 ms down to 120 ms to return, counted from the strike, whether or not its key is held.

### The bells

Each bell has seven overtones, and each fades steadily. The rate goes up in even steps from C4 to C6, and is rounded down to 0.01 dB a second. The levels here are for a hard stroke, before any is lost on the way to you. A medium stroke starts 4 dB lower, and a soft one 11 dB. They're a plausible model, and weren't measured from real bells.

| Overtone | Semitones from the note | Starts at, in dB | C4 loses, in dB a second | C6 loses |
|-|-|-|-|-|
| hum | -12 | 68 | 3.2 | 8 |
| prime | 0 | 71 | 5.6 | 14 |
| tierce | 3 | 72 | 4.7 | 11.75 |
| quint | 7 | 52 | 8 | 20 |
| nominal | 12 | 75 | 7.6 | 19 |
| twelfth | 19 | 65 | 13 | 32.5 |
| top octave | 24 | 61 | 19 | 47.5 |

A bell that's struck again still has one of each overtone, which belongs to the strike that left it loudest. Overtones of two bells at one pitch can add or partly cancel, while the chart shows only the louder.

### The square

- You walk by dragging on the map, or with the arrow keys once it has the focus. The arcade muffles high overtones, and the fountain drowns quiet high ones.
- The heavy bells hang on the west side and you face north, so they sound to the left of the light ones. The bells sound closer together from further away.
- An overtone can be heard while it's louder than the noise at its own pitch, where you stand. The chart, tints, clashes, balance and review all go by that. With the volume high, you may hear a tail that the page counts as lost.
- The noise is the town's murmur of 26 dB. From F♯5 up, the fountain adds 1 dB for each meter that you go within 18 m of it, and it adds less below F♯5. Once you've struck a bell, you hear the fountain within those 18 m.

### Warnings and clashes

- A baton turns yellow, orange or red when a stroke with the chosen touch would clash with what's ringing. A quick pull can be harsher than its tint, and by the fountain or in the arcade it can make a very faint clash from a clear baton. A baton may also warn of a clash that its bell is already making, and that a softer stroke won't add to.
- A baton's warning is explained while a mouse is over it, a finger is down on it, or it has the focus that the keyboard brought there. The latest of those counts, and with none the words and the chart describe the air. Once any baton is pressed, the focus explains nothing until the next Tab.
- A warning is of a strike that hasn't happened, so it names only the one that has. The clash in the air gives both strikes' ages to a tenth of a second, and its panel keeps one height whatever it says.

### Takes, reviews and links

- A take ends after 14 s without a strike, after 240 strikes, when the drum starts or stops, or when you end it. Its bells ring on, and may be named in the next take. Takes don't outlast a reload, so keep one as a link or a draft.
- The review is worked out for where you stand now, so you can compare places. It lists the strikes in each clash. A clash counts for both of its bells, so their shares add up to more than 100%.
- You can hear a take or a moment again. A moment begins at the first strike in any of its clashes.
- "Copy a link" gives a link that plays a take or a draft. If the browser won't copy it, the page says so and shows the whole link, until you dismiss it or ask for another.
- A link that's cut off at the end of a strike plays as a shorter take.

### The drum

The drum plays four tunes, as well as links, drafts, and takes and moments that are heard again. You can play along with it.

- Each note is due at its written time, counted from when the first note sounded. It sounds then, or as soon afterward as the page and its clapper allow. Notes keep their order, none sounds early, and none is dropped.
- A late note doesn't change when the later ones are due, even if it waited for its clapper. The exception is one that's over a second late, as when a laptop has slept. The rest are then counted from it, so that they don't all come at once.
- The drum waits for a clapper even while it's catching up. So a bell that's repeated as fast as its clapper allows can't make up a delay until it has a longer gap.

### Changing a draft

- "Rework this take" copies the reviewed take into a new draft. If that take is under way, it's ended first, which stops the drum. The draft's name ends with the take's whole name, as in "Draft 2: Draft 1: Greensleeves". It stays open while you play or walk.
- You pick a strike on the timeline, from the list, or with the arrows beside it, and the batons' keys still play meanwhile. A strike stays picked through its changes, a refusal, a change of tempo and an offer. Once it's removed, the next is picked, or else the last.
- You can give the picked strike another touch or bell, remove it, or widen or narrow the written gap before it by 100 ms, which moves all that follow. Narrowing stops at no gap, and the first strike has none. Strikes keep their order, and times count from the first that's left.
- A strike is marked while its touch or bell differs from the first copy's. A tempo marks no strike.
- "Slower" and "Faster" change the tempo, and each is off at its end of the range. The forecast, the offers, the times and gaps that are shown, playing and links all go by the times as played. So at 80% Widen and Narrow move the later strikes by 125 ms. Their tooltips say how far, with "about" where that isn't a whole number.
- A change is refused with the reason if a bell would strike before its clapper is back, if a gap would be 14 s or more, or if no strike would be left. That goes by the times as played. So a quick repeat in a slowed draft can keep it from going back to 100%, and so can a long gap in a quickened one.
- Each change is one step for Undo, including a change of tempo and an offer. Neither a refusal nor a change that alters nothing is a step. Each draft has its own history, which lasts until a reload.
- "Play this draft" has the drum play it as a real take, with the draft's name.

### The forecast

- The forecast is for where you stand now, in a tower that was silent before the draft. Its offers are for the chosen moment.
- "Worst mud" judges the first copy and the present draft in that way, with 0 for no clash. The first copy is always at 100%. Their outlines share both scales, and each counts from its own first strike.
- The forecast is worked out in the background, so the last one stays on show for a moment after a change, a walk or a switch. An offer can't be taken until the forecast is of the present draft.
- In a browser with no worker, it's worked out on the page's own thread, so a change to a long draft can hold the drum up briefly.

### Saving, and other tabs

- Drafts are kept in this browser with their tempos and first copies, and its tabs share them. The highest-numbered is open after a reload.
- If the browser won't store a draft, the page says so, keeps it until the page is closed, and tries again at each change.
- A damaged draft gets a notice, and the others still open. It's left as it is until you press "Discard what's damaged", which doesn't ask first.
- When another tab changes a draft, its history and any refusal here are dropped.
- If another tab has changed or deleted a draft whose change here is unsaved, this tab's version becomes a new draft as soon as it learns of that. It's numbered as usual, with its tempo and first copy and no history. It's open if that version was, and a notice says so until it's dismissed. If there's still no room, it's kept as any unsaved draft is. No draft is added if both tabs made the same change, or if this one's was undone.
- A browser has no lock on its storage, so if two tabs save one draft within a few milliseconds, one change may be lost.

### Pauses in the sound

- A phone allows no sound until a finger has lifted, and may pause it later, as for a call. Bells go on fading meanwhile. Within 0.2 s of the sound's return, by a finger or by itself, each overtone is where the chart has it, even if it was struck during the pause. A pause never takes a ring below the chart.
- If bells were ringing in a pause of over 0.2 s, the square's echoes are left out for 1.6 s after it, since they'd be those of the old sound.
- A stall that the browser doesn't report is made up once it comes to 0.2 s, if the page is showing.

### Forced colors

With forced colors, as in high-contrast mode, the chart has minor thirds in teal, other overtones in the text's color, beating in red stripes and a baton's bars dashed, and its key shows all four. The chosen moment has a thick edge, and batons show their clashes by their marks.

## The code

The rules are in site/src/rules/, which has no state or views. In site/src/, carillon.stet holds the instrument's state, and drafts.stet holds the editor's. shelf.stet has the drafts themselves, and decides when each is read, written, erased or kept as new. sound.stet and synth.stet make the sound, and most of the other files each draw one part of the page. A file's tests are beside it.

The page uses the look, icons, toasts, extra/data_table, extra/undo, widgets/list_keys, and widgets/dialog to confirm a deletion. A link that wasn't copied is shown in the panel that asked for it, since the page can't take a toast back when another link is asked for. It leaves out these parts.

- widgets/shortcuts names keys by their letters, where the batons need keys by their position.
- extra/gestures merges fingers into one pan or pinch, where each finger has to pull its own baton.
- widgets/tooltips would cover the neighboring batons, so a baton is explained under the chart.
- widgets/tabs would hide the review or the open draft, which both stay on the page with the map beside them.
- widgets/combobox doesn't suit picking a strike or a bell, since the keys that you'd type play the batons.
- extra/zoomable isn't used, since the timeline's presses pick strikes, and the list reaches those that overlap.
- storage's slot would let one damaged draft cost them all, and its records load and save after a wait. Each draft has its own key in `Storage`.
