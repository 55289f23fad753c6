# The Rattling Tea Shelf

Control the pile driver next door, and play a shelf of five cups. Each blow throws them up, and they ring as they land. Their weight, bounciness and place on the shelf give each its own rhythm. The page synthesizes all of its sound.

It's written in Stet, whose pages are experimental. It has been tried only in Chromium.

## Playing

- **Drag the brass knob** right for speed and up for force. Once it has the focus, the arrow keys move it one step, or ten with Shift. A change applies from the next blow.
- **Hold it still** for a few seconds. When all five cups' rhythms have names, the pattern is set in the map as a piece of china, with a petal for each cup. If any cup is drifting or clattering, that takes thirty blows, and the line under the map counts them down.
- **Click a region** to return to the exact setting where it was heard, or bring the knob over it and press Enter or Space. The tabs color the map by one cup.
- **Fill the rhythm book.** It has ten rhythms, with a hint for each, and its cups lead back to where they played them.

A press on the knob takes hold of it, even over a region. A press anywhere else is a click until it has moved ten pixels.

A press on a button or a field counts only if it began there. If another one slides under the finger, as when another tab removes a step, the tap does nothing. A press that begins on "Stop the driver" leaves the driver stopped, even if a tune ends before the press does. Whatever was being typed is entered too.

On a phone, the cups, the whole map and the driver's button are in view together, and side by side if it's held sideways. That's tested down to 320 by 660, and 740 by 280. The tunes come below all of that, so adding a setting there takes a scroll. "New in the book" lies on the readings there, so it covers none of those, nor the title, and only the latest one shows. A browser without CSS anchors leaves it in the bottom corner.

With forced colors, as in high contrast, the open tune has the system's highlight colors in the list. test/contrast.mjs checks that the page's words then have a contrast of 4.5 to 1, apart from those in pictures and on disabled buttons.

The browser keeps the map between visits and through a crash, and all of its tabs share it. The shelf pauses while its tab is hidden. If another tab clears the map, a pattern goes back on it only while it's being played.

## Tunes

**Writing.** A tune has a name of 1 to 40 characters, and up to 32 steps. A step is a setting held for 1 to 64 blows, and at 0% it's a rest. "Add this setting" appends the knob's setting for 8 blows, and begins "Untitled" if no tune is open. Move a step by its handle: drag it, tap it and then its new place, or use Space and the arrow keys. Deleting a tune asks first. Removing a step doesn't, and has no undo. Anything past a limit is refused with a sentence, and changes nothing.
- A character is what a reader sees as one, so a flag or an accented letter counts once. A space counts too, and nothing is trimmed.
- A name or a number of blows that's typed takes effect at Enter, or on leaving its field. A reload before then may lose it.
- A notice, such as a refusal, goes at the next key or press in the tunes, other than a press on a step's handle. It stays until that press is over, so it moves and uncovers nothing under the finger. A tap on a notice does nothing else.

**Playing.** "Play" first lets the cups settle. The blow that's under way ends, and then the driver gives no force, for one whole blow at least, until all five are seated. It looks once a frame, so a cup that's seated only in a blow's last frame adds a blow to the wait. The knob stays where it was meanwhile. Then the driver strikes each step's blows with no gaps, and the knob follows. When the last blow's time is up, the driver stops, unless "Loop" is on. Then the first step follows without settling, so later passes may differ. An empty tune can't be played or sent.

**Pausing.** "Pause" works from "Play" until the tune ends, in the wait too. The driver then strikes no blow, the step and its blow stay marked, and the knob stays where it is, for as long as you like. "Resume" lets the blow that was under way finish, and goes on with the next. After the last, the tune stops or loops, as "Loop" is set then. Whatever ends a playing tune ends a paused one in the same way, and whatever leaves one playing leaves it paused. A pause isn't saved or sent.
- The whole shelf stands still, as it does in a hidden tab, so a cup that's in the air hangs there until the tune is resumed or ended. If the cups came down meanwhile, the rest of the tune would land differently.
- So a pause misses no blow, and doesn't break a hold. Nothing is discovered during it, or put back on a map that another tab clears.

**Ending a tune.** Pressing the map, the knob or a cup in the book, or using the knob's keys, ends the tune, and the driver goes on by hand. "Stop the driver", clearing the map, changing the tune's steps, deleting it, and opening or starting another all end it and stop the driver. No other editing disturbs the driver, and nor does an edit that's refused or leaves the steps as they were. "Play" starts it again from the wait.

**Discovering.** A tune names and maps patterns as a hand does. Neighboring steps with one setting are one hold, across a loop's seam too. A pattern counts only while it's still playing, so one that needs four blows takes a hold of five. The wait discovers nothing, and is no part of the first step's hold.

**Keeping.** The browser keeps every edit between visits and through a crash, and its tabs share the tunes. Clearing the map leaves them. A visit begins with no tune open and "Loop" off.
- If another tab changes or deletes a tune that's playing, its steps play on, and are shown, as they were until it ends. An edit made here meanwhile goes to the tune as it's now saved.
- An edit to one tune never touches another. If two tabs change the same tune in the same instant, the later save wins.

**Sending.** "Copy link" gives an address with the name and the steps after its `#`, which no server sees. If the browser won't copy it, the page shows it. Opening it shows the tune, and stops the driver if that was running. It's silent until "Play", and can't be edited until "Keep", which always adds a new tune. Until then, "Play" also scrolls the picture of the shelf into view, if any cup isn't wholly in view, which may leave "Pause" off the screen. If the tune in a link is cut short, malformed or past a limit, the page says so and opens none of it.
- For half a second after a "Play" that scrolls the page, a second press in the same spot has no effect on whatever has scrolled under it. The same spot means within 24 pixels. A press that begins later or elsewhere counts as usual.

## Its rules

Each rule below says which parts of it are proved, and which are only tested. They all share three gaps:
- No proof says what the page draws, or which button a press reaches.
- A proof covers one action, such as an edit or a pause. That a button takes that action on the open tune, and does nothing else, is only tested.
- The proofs about the page's own state rest on Stet's experimental model of pages.

A frame is one redrawing of the page. A tick is the shelf's smallest step of time, and a blow has 1,920 of them.

**Each chime comes from exactly one landing.**
- Proved: a cup lands just when it's above its saucer and meets it, so a bounce that's too weak to lift it doesn't ring again. Each frame asks for one chime for each of its landings, in order, or for none if the page is muted.
- Proved: each frame moves the shelf on to the time that it's given. The time that's worked out for the next chime is never in the audio clock's past, and the shelf is less than an eighth of a second ahead of that clock.
- Checked by the compiler: nothing but a frame can ask for a chime or run the shelf, and only web_audio.stet can use the browser's sound. No handler or task can make a new shelf. Nothing stops player.stet from putting back an earlier copy, which it doesn't do today.
- Only tested: what the speaker hands to Web Audio. test/sound.mjs plays the built page, and checks that each landing that's drawn is booked once, whole, in its cup's voice and within 0.1 ms of its place in the rhythm. After a hidden tab, or a frame so slow that a sound is overdue, the rhythm may stumble, and there it checks that no chime is lost, repeated or booked in the past. A chime's samples and loudness, and the hammer's thuds, are only tested too.
- Neither: a real audio device. That script supplies the frames and the audio clock, and renders the sound offline.

A bounce may last under a millisecond, too short to hear. It still counts as a landing, and can make a "Hop and rattle". While a browser holds sound back, landings are silent, and their chimes aren't saved up.

**A cup stays seated until the shelf drops away faster than it can fall.**
- Proved, for every cup in every tick: a seated cup moves with its saucer, and leaves exactly when the saucer ends up below where free fall would take the cup. A cup never sinks through its saucer, and only gravity acts on it in the air. Neither a blow nor a new setting moves, unseats or lands a cup by itself, or changes its real speed by more than rounding. The plank is level when either comes.
- Proved only of the function that moves one cup: a cup never bounces away faster than it arrived.
- Only tested: the shape of the plank's swing, how much of it each saucer gets, and the strength of gravity. The proofs take those from plank.stet. Take-offs and flights are compared with a plain model in seconds.

**A rhythm is labeled as repeating only after the same list of landings has come around four times.**
- Proved: a cup has a repeating label only if its latest landings are the same round four times over, all at the driver's present setting. That round is never silent, isn't a shorter one played over, and isn't just a part of a longer one that has come four times too.
- Proved: such a round is always labeled at the blow that completes it, unless the cup is marked as having sat through the last four blows. Then it's "Sitting still", and hasn't rung in them. A round gets the one name that fits how many blows it takes and which of them ring. After thirty blows at one setting, every cup has a name.
- Proved: a cup that's said to have no round is "Drifting" just if it's nearly steady over its latest sixteen blows, and is otherwise in "Wild clatter". The first four blows at a setting are never among those. Nearly steady means that a round of up to three blows keeps its number of landings, and none moves by more than five 48ths of a blow from one turn to the next.
- Only tested: when between the twelfth and thirtieth blows a cup is said to have no round, that a cup which stays seated is marked so, the count of rounds while it listens, and the words on the page.

Two landings are the same if they come in the same 48th of a blow, which is 5 to 10 ms, however loud they are. The count of rounds starts again when the setting changes. If no round is taking hold after twelve blows, or none has come four times after thirty, the cup is "Drifting" or in "Wild clatter". Those two and "Sitting still" are the labels that aren't repeating.

A round is six blows at most, since the 48 blows that a round of twelve would take are too long to wait. So a cup with a longer loop, such as Rose at 120 and 69%, is in "Wild clatter" or "Drifting". The small words under both say "no round of 6 blows or fewer".

A label describes the latest blows, so it can come and go. Four like hops in a row are named as a round of one blow, unless they're part of a long phrase that has already come four times.

**A pattern with a cup that's "Drifting" or in "Wild clatter" counts only after thirty blows in a row at its setting.**
- Proved: a pattern is sent to be saved only while the shelf is playing it, and one with such a cup only after those thirty blows. After thirty blows, whatever is playing counts. Any other pattern counts at once. No pattern is sent to be saved during a pause.
- Checked by the compiler: only one action can add a pattern to a map or announce it. Only two functions can use that action: the one with those proofs, and one that cancels it when the map is cleared.
- Only tested: that nothing is mapped during the wait before a tune, that a pattern which counts does get recorded and saved, noticing that a stop has missed a blow, and the line under the map.

Until it counts, a pattern isn't mapped, counted, announced or put in the book, nor put back after another tab clears the map. The cups' labels don't wait, and the book marks what a cup is playing only where that has been found. The count starts again when the driver takes another setting, or misses a blow because it's stopped or waiting. A saved map keeps all that it has, however briefly that was played.

Thirty blows don't settle everything. A cup that settles after the thirtieth may still add a second pattern, and so may one whose label comes and goes.

**Clicking a region returns the driver to that setting.**
- Proved: a click on the map sets the control to the exact setting of the nearest discovery within twelve steps, and in a tie to that of the one recorded later. If there's none, it gets the nearest setting. A driver that's running by hand takes the control's setting at its next blow.
- Proved: a pattern is credited to the setting that's playing it. Once it's recorded, that setting belongs to a region with that pattern, found at most five steps away. Recording loses no earlier discovery and invents no other. What the book looks up for a cup and a rhythm is a discovery in which that cup played it.
- Only tested: turning a pointer's position into a place on the map, telling a click from a drag or a press on the knob, that a click starts the driver, that Enter and Space do what a click does, that the regions are drawn where clicks find them, the book's buttons, and that what's heard is recorded and saved. test/mishaps.mjs loses a mouse button's release, and kills the browser three seconds after a discovery.

A region promises its setting, and not its pattern, because nothing but the shelf and gravity may move a cup. At some settings, what the cups do depends on how they were moving when you arrived. Such a region shows its latest pattern.

**Every Play of a tune gives the same landings, at the same times from its first blow.**
- Proved: a tune's first blow comes only after a whole blow of no force, and only once the shelf is settled, with every cup at rest on its saucer. The cups then start alike, whatever was playing before. From there, the same blows give the same landings at the same times. Those last two are proved of the shelf by itself, and not of the page that runs it.
- Only tested: the page as a whole, against known counts of landings, after clatter, at 3, 10 and 60 frames a second, with a hidden tab and with pauses. So are how loud each landing is, and that the wait ends. The longest wait that's been seen is about seven seconds.

Those times are the shelf's, so they leave out pauses. As in play by hand, a frame that makes a sound overdue puts a stumble in what's heard, and changes no landing.

**Until a tune is ended, each step gets exactly its blows.**
- Proved: no frame has two blows, however slow it is. At each blow, muted or not, the tune moves on by exactly one, and the shelf and the knob take that blow's setting. After the last, the first follows if "Loop" is on, and otherwise the driver stops.
- Only tested: that the tune keeps its place between blows, what ends a tune and what doesn't, what a tune maps, and the step and the blow that the page shows.

**While a tune is paused, the driver strikes no blow, and no pause skips a blow or strikes one twice.**
- Proved: the shelf never runs while a tune is paused, so there's no blow and no thud. The act of pausing or resuming leaves the tune's steps, its place in them, the shelf and the knob as they were. A tune starts unpaused, and no blow pauses or resumes it.
- Only tested: that nothing else moves the tune's place during a pause, the button and its focus, that the next blow comes within a second of "Resume", what ends a paused tune and what leaves it paused, and the line under the map. test/sound.mjs checks that no sound is lost, repeated or late around a pause.

Sounds are booked a little ahead, usually by 30 ms. So a blow that was struck just before the press is marked, and is heard just after it. Below ten frames a second the shelf runs slow, and "Resume" may take longer too.

**A link gives back exactly the tune that was copied.**
- Proved: for any tune that isn't empty, the text after a link's `#` reads back as that very name and those steps. With any number of characters cut from its end, it gives no tune.
- Only tested: the text's way through the clipboard and the address, the sentence for a bad link, the scroll to the cups, and "Keep". One test holds a link's exact text, so that those already sent go on opening.

A link has no checksum, so one with a character changed in its middle may be another tune's. Anything after the `#` that isn't a tune gets the sentence for a bad link.

**An edit past a limit changes nothing, and every other edit is kept.**
- Proved: an edit is refused just if it's past a limit or its step has gone, and then the tune is as it was. Otherwise it changes just what it names. A move loses, repeats and changes no step. "Delete" goes ahead only after a yes.
- Only tested: that nothing else deletes a tune, where a moved step lands, a tune's length in seconds, the fields and their sentences, and saving. test/mishaps.mjs edits a tune in each of two tabs, clears the map, and kills the browser three seconds later.

**A press deletes a tune or removes a step only if that one's button was in sight under the finger.**
- Not proved, since it's about where things are drawn. Every press is checked as it happens: presses.stet drops one that ends on another button or field than it began on.
- Only tested: that check, that a notice moves nothing in mid-press, and the half second after a "Play" that scrolls. test/mishaps.mjs taps a notice's edge with a broad fingertip. Touch was emulated, and no real phone has been tried.

Chromium counts a fingertip that just misses a button as on it, and the page accepts that unless the finger is on a notice.

**After a press on "Stop the driver", the driver is stopped.**
- Proved: if the button's action is told that the driver was going as the press began, or finds it going, it leaves the driver stopped and no tune playing. Otherwise it starts the driver by hand.
- Only tested: that the button notes the start of a press, by mouse, finger or key, and that what was being typed is entered.

**A discovery outlasts a crash. It can make the beat stumble once if its frame takes over about 45 ms, as it may at 1,000 regions on a slow machine.**
- Not proved.
- Only tested: test/sound.mjs lets the frames after a discovery take as long as their scripts really do, and test/mishaps.mjs kills the browser after one.
- Measured: slow/beat.mjs uses Chromium's own frames and audio clock. Each row is sixteen runs, over two settings, on four cores with no GPU. No phone has been measured.

| Regions | Longest frame | Runs that stumbled |
|-|-|-|
| 0 | 17 to 34 ms | none |
| 1,000 | 28 to 40 ms | none |
| 3,000 | 48 to 79 ms | one, by 41 ms |
| 6,000 | 70 to 147 ms | five, by 36 to 156 ms |

Each discovery saves the whole map, so its frame grows with the map. Past about 45 ms, the beat can stumble once, if a sound is due during that frame. A slower machine gets there with fewer regions: in two later sessions, frames at 1,000 took 33 to 69 ms. In one, about a tenth of the runs at the harder setting stumbled, and in the other, three of all eight runs. No chime or region is lost. A large map is also slow to open: about three seconds at 3,000 regions.

## The code

    stet run --watch                # serves the page
    stet prove --thorough
    stet test --thorough --scripts  # needs Node 22.15 or later, and Chromium
    stet build && slow/beat.mjs     # times a discovery on large maps
    stet release                    # writes site/dist

| In site/src | Files |
|-|-|
| The physics | setting, cups, plank, motion, shelf, shelf_lemmas, shelf_replay |
| Tunes | tune, draft, performance, link |
| Naming rhythms, and mapping them | rhythm, atlas, geometry, shards, glaze |
| Sound | synth, speaker, web_audio |
| State | player, discoveries, tunes, presses |
| Views | app, scene, yard, china, score, swatch, map, pad, mosaic, book, tray, tune_list |

The physics is a toy's. Cups move only up and down, and don't affect each other. Weight decides the speed at which a cup's part of the plank swings most. The picture squeezes great heights to keep the cups in view.

The page uses Stet's look, icons, tabs, dialog, toasts, shortcuts and sortable. It leaves out these parts where they might seem to fit:
- extra/zoomable, because a drag on the map has to move the control.
- extra/data_table, because the five lines under the shelf are a moving score, in the shelf's order. A tune's steps are put in order by hand, and the tunes are a plain list of names.
- toasts for a tune's refusals, because on a phone they lie on the readings, out of sight of the tune.
- tooltips, because a box beside the pointer would cover the map in play. A region has an SVG title, which also names it for a screen reader.
