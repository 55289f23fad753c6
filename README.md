# The Rattling Tea Shelf

This web page is a musical toy. You control the pile driver next door, and its blows throw up five cups on a shelf, which ring as they land. Each cup's weight, bounciness and place on the shelf give it a rhythm of its own. The page names those rhythms and maps where you found them. You can also string settings together into a tune, and send that as a link.

The page synthesizes all of its sound. It's written in Stet, whose pages are experimental, and it has been tried only in Chromium.

## Running it

You need Stet, and Node 22.15 or later. Run this in the project's folder, and then open http://127.0.0.1:8080.

    stet run

## Finding a rhythm, and going back to it

The brass knob on the map is the driver's *setting*. Drag it right for speed and up for force, and then hold it still while the cups find their rhythms. The five rhythms together are a *pattern*. Try this on your first visit:

1. Press "Start the driver". It strikes 170 blows a minute at 30% force.
2. Wait three seconds. Stoneware and Gilt play "Once a blow", and the other three play "Hop and rattle". That pattern is set in the map as a piece of china, which is its *region*.
3. Click the knob, and press Shift+Down twice, which brings the force to 10%. Within four seconds, only Celadon is hopping, and the map has a second region.
4. Click anywhere in the first region. The driver goes back to 170 and 30%, and the cups play the first pattern again.

There are ten rhythms to find. The book at the foot of the page has a hint for each.

## What's proved, and what's only tested

Each promise below stands for some of [the rules](#the-rules), which give the details. They all share three gaps:
- No proof says what the page draws or says, or which button a press reaches.
- A proof covers one action, such as an edit or a pause. That a button takes that action on the open tune, and does nothing else, is only tested.
- The proofs about the page's own state rest on Stet's experimental model of pages.

A *frame* is one redrawing of the page. A *tick* is the shelf's smallest step of time, and a blow has 1,920 of them.

**Each chime comes from exactly one landing.**
- Proved: when a cup lands, and that each frame asks for one chime for each of its landings, in order, or for none if the page is muted. Each frame moves the shelf on to the time that it's given. The time that's worked out for the next chime is never in the audio clock's past, and the shelf is less than an eighth of a second ahead of that clock.
- Checked by the compiler: nothing but a frame can ask for a chime or run the shelf, and only web_audio.stet can use the browser's sound. No handler or task can make a new shelf, though nothing would stop player.stet from putting back an earlier copy.
- Only tested: a chime's samples and loudness, the hammer's thuds, and what's handed to Web Audio. test/sound.mjs checks that each landing that's drawn is booked once, whole, in its cup's voice and within 0.1 ms of its place in the rhythm. Around a pause or a stumble, it checks that no sound is lost, repeated or booked in the past. It supplies the frames and the audio clock, so no real audio device is tried.

**A cup stays seated until the shelf drops away faster than it can fall.**
- Proved: how every cup rides, leaves its saucer and flies in every tick, and what a blow or a new setting can't do to it. The limit on a bounce is proved only of the function that moves one cup.
- Only tested: the shape of the plank's swing, how much of it each saucer gets, and the strength of gravity, which the proofs take from plank.stet. Take-offs and flights are compared with a plain model.

**A rhythm is labeled as repeating only after the same list of landings has come around four times.**
- Proved: which rounds are labeled, at which blow and with which name, and that every cup has a name by the thirtieth blow. So are the choice between "Drifting" and "Wild clatter", and that a cup which is "Sitting still" hasn't rung in the last four blows.
- Only tested: when between the twelfth and thirtieth blows a cup is said to have no round, that a cup which stays seated is marked so, and the count of rounds while the page listens.

**A pattern is mapped only once it counts.**
- Proved: when a pattern counts, and that it's sent to be saved only then, while the shelf is playing it and isn't paused.
- Checked by the compiler: only one action can add a pattern to a map or announce it. Only two functions can use that action: the one with those proofs, and one that cancels it when the map is cleared.
- Only tested: that a pattern which counts does get recorded and saved, noticing that a stop has missed a blow, and what a tune maps, in its wait too. test/mishaps.mjs kills the browser three seconds after a discovery.

**Clicking a region returns the driver to that setting.**
- Proved: which setting a click gives the control, and that a driver which is going by hand takes it at its next blow. A pattern is credited to the setting that's playing it, and once it's recorded, that setting belongs to a region with that pattern, found at most five steps away. Recording loses no earlier discovery and invents no other. What the book looks up for a cup and a rhythm is a discovery in which that cup played it.
- Only tested: turning a pointer's position into a place on the map, telling a click from a drag or a press on the knob, and that a click starts the driver. So are the keys, the book's buttons, and that the regions are drawn where clicks find them.

**Every Play of a tune gives the same landings, at the same times from its first blow.**
- Proved: a tune's first blow comes only after a whole blow of no force, and only with every cup at rest on its saucer. The cups then start alike, whatever was playing before, and the same blows give the same landings at the same times. Those last two are proved of the shelf by itself, and not of the page that runs it.
- Only tested: the page as a whole, against known counts of landings, after clatter, at 3, 10 and 60 frames a second, with a hidden tab and with pauses. So are how loud each landing is, and that the wait ends.

**Until a tune is ended, each step gets exactly its blows.**
- Proved: no frame has two blows, however slow it is. At each blow, muted or not, the tune moves on by exactly one, or loops or stops after its last, and the shelf and the knob take that blow's setting.
- Only tested: that the tune keeps its place between blows, and what ends a tune and what doesn't.

**No pause skips a blow or strikes one twice.**
- Proved: the shelf never runs while a tune is paused. The act of pausing or resuming changes neither the tune's steps, its place in them, the shelf nor the knob. A tune starts unpaused, and no blow pauses or resumes it.
- Only tested: that nothing else moves the tune's place during a pause, the button's focus, and how soon the next blow comes after "Resume".

**A link gives back exactly the tune that was copied.**
- Proved: for any tune that isn't empty, the text after a link's `#` reads back as that very name and those steps. With any number of characters cut from its end, it gives no tune.
- Only tested: the text's way through the clipboard and the address, the scroll to the cups, and "Keep". One test holds a link's exact text, so that those already sent go on opening.

**An edit past a limit changes nothing, and every other edit is kept.**
- Proved: an edit is refused just if it's past a limit or its step has gone, and then the tune is as it was. Otherwise it changes just what it names. A move loses, repeats and changes no step. "Delete" goes ahead only after a yes.
- Only tested: that nothing else deletes a tune, where a moved step lands, a tune's length in seconds, the fields, and saving, which is tried in two tabs and through a crash.

**A press deletes a tune or removes a step only if that one's button was in sight under the finger.**
- This isn't proved, since it's about where things are drawn. Every press is checked as it happens.
- Only tested: that check, that a notice moves nothing in mid-press, and the second press after a scroll. Touch was emulated, and no real phone has been tried.

**After a press on "Stop the driver", the driver is stopped.**
- Proved: if the button's action is told that the driver was going as the press began, or finds it going, it leaves the driver stopped and no tune playing. Otherwise it starts the driver by hand.
- Only tested: that the button notes the start of a press, by mouse, finger or key.

The rules for screens are only tested, and so is the beat after a discovery. Its limit was measured by slow/beat.mjs, though on no phone.

## The rules

Each heading names the files in site/src, or the scripts, that test its rules.

### The cups (motion.tests, plank.tests, shelf.tests)
- Cups move only up and down, and don't affect each other. Weight decides the speed at which a cup's part of the plank swings most.
- A seated cup moves with its saucer, and leaves exactly when the saucer ends up below where free fall would take the cup. In the air, only gravity acts on it. It never sinks through its saucer, or bounces away faster than it arrived.
- A cup lands just when it's above its saucer and meets it, so a bounce that's too weak to lift it doesn't ring again. One that's under a millisecond, too short to hear, still counts, and can make a "Hop and rattle".
- A new setting applies from the next blow, when the plank is level. Neither a blow nor a new setting moves, unseats or lands a cup by itself, or changes its real speed by more than rounding.
- The shelf stands still while its tab is hidden, and runs slow below ten frames a second.

### Sound and the beat (speaker.tests, test/sound.mjs)
- Sounds are booked a little ahead, usually by 30 ms. While a browser holds sound back, landings are silent, and their chimes aren't saved up.
- The beat may stumble after a hidden tab, or a frame so slow that a sound is overdue. No landing changes, and no chime or region is lost.
- Each discovery saves the whole map, so its frame grows with the map. If that takes over about 45 ms, as it may at 1,000 regions on a slow machine, the beat can stumble once. A map of 3,000 regions can take three seconds to open.

### Naming a rhythm (rhythm.tests, shelf.tests, score.tests)
- Two landings are the same if they come in the same 48th of a blow, which is 5 to 10 ms, however loud they are.
- A *round* is a cup's landings over one to six blows. It's labeled at the blow that completes it for the fourth time in a row, all at the present setting. It's never silent, a shorter round played over, or just a part of a longer one that has come four times too. It gets the one name that fits how many blows it takes and which of them ring.
- A label describes the latest blows, so it can come and go. Three labels aren't repeating ones. The first is "Sitting still", for a cup that has sat through the last four blows, whatever round that's part of.
- A cup is said to have no round if none is taking hold after twelve blows, or none has come four times after thirty. It's then "Drifting" if it's nearly steady, and otherwise in "Wild clatter". Under both, the page says "no round of 6 blows or fewer", which includes a longer loop, such as Rose's at 120 and 69%.
- Nearly steady means that a round of up to three blows keeps its number of landings, and none moves by more than five 48ths of a blow from one turn to the next. That's judged over the latest sixteen blows, leaving out the first four at a setting.

### Discovering a pattern (discoveries.tests, tune_discoveries.tests, book.tests)
- A pattern counts as soon as all five cups have names, unless one is "Drifting" or in "Wild clatter". Then it takes thirty blows in a row at its setting, and the line under the map counts them down. A cup that settles later, or whose label comes and goes, may add a second pattern.
- The count starts again when the driver takes another setting, or misses a blow because it's stopped or waiting.
- Until a pattern counts, it isn't mapped, counted, announced or put in the book. The book marks what a cup is playing only where that has been found.
- A tune discovers patterns as a hand does. Neighboring steps with one setting are one hold, across a loop's seam or a pause too. A pattern counts only while it's still playing, so one that needs four blows takes a hold of five.
- Nothing is discovered during a pause or the wait before a tune, and the wait is no part of the first step's hold.

### The knob and the map (pad.tests, map.tests, book.tests)
- A press on the knob takes hold of it, even over a region. A press anywhere else on the map is a click until it has moved ten pixels. Either starts the driver.
- Once the knob has the focus, the arrow keys move it one step, or ten with Shift. Enter and Space click what's under it.
- A click goes to the exact setting of the nearest discovery within twelve steps, and in a tie to the one recorded later. If there's none, it goes to the nearest setting. A cup in the book leads back to where it played that rhythm.
- A region promises its setting, and not its pattern, since at some settings what the cups do depends on how they were moving when you arrived. Such a region shows its latest pattern.
- A region has a petal for each cup. The tabs under the map color it by one cup.

### Keeping the map and the tunes (saved_map.tests, keeping.tests, test/mishaps.mjs)
- The browser keeps every region and every edit between visits and through a crash, and its tabs share them. A visit begins with no tune open and "Loop" off.
- Clearing the map leaves the tunes. If another tab clears it, a pattern goes back on it only while it's being played and counts.
- An edit to one tune never touches another. If two tabs change the same tune in the same instant, the later save wins.

### Writing a tune (writing.tests, draft.tests)
- A tune has a name of 1 to 40 characters, and up to 32 steps. A step is a setting held for 1 to 64 blows, and at 0% it's a rest. Anything past a limit is refused with a sentence.
- A character is what a reader sees as one, so a flag or an accented letter counts once. A space counts too, and a name isn't trimmed.
- "Add this setting" appends the knob's setting for 8 blows, and begins "Untitled" if no tune is open.
- To move a step, drag its handle, tap that and then the new place, or use Space and the arrow keys.
- Deleting a tune asks first. Removing a step doesn't, and has no undo.
- A name or a number of blows that's typed takes effect at Enter, or on leaving its field, even for "Stop the driver". A reload before then may lose it.
- A *notice*, such as a refusal, shows under the steps. It goes at the next key or press in the tunes, other than a press on a step's handle.

### Playing a tune (playing.tests, performance.tests)
- "Play" always begins with a wait. The blow that's under way ends, and then the driver gives no force, for one whole blow at least, until all five cups are seated. The knob stays where it was meanwhile. The longest wait that's known is about seven seconds.
- The page looks once a frame, so a cup that's seated only in a blow's last frame adds a blow to the wait.
- The driver then strikes each step's blows with no gaps, and the knob follows. When the last blow's time is up, the driver stops, unless "Loop" is on. Then the first step follows without a wait, so later passes may land differently.
- An empty tune can't be played or sent.

### Pausing a tune (pausing.tests)
- "Pause" works from "Play" until the tune ends, in the wait too, and lasts as long as you like. The step and its blow stay marked, and the knob and the whole shelf stand still. A cup that's in the air hangs there until the tune is resumed or ended, or else the rest would land differently.
- A blow that was struck just before the press is marked, and is heard just after it.
- "Resume" lets the blow that was under way finish, and goes on with the next, within a second at ten frames a second or more. After the last, the tune stops or loops, as "Loop" is set then.
- A pause isn't saved or sent, and doesn't count in the times of a tune's landings.

### Ending a tune (ending.tests)
These hold whether the tune is playing or paused.
- Pressing the map, the knob or a cup in the book, or using the knob's keys, ends the tune, and the driver goes on by hand.
- "Stop the driver", clearing the map, changing the tune's steps, deleting it, and opening or starting another all end it and stop the driver.
- No other editing disturbs the driver, and nor does an edit that's refused or leaves the steps as they were.
- If another tab changes or deletes the tune, its steps play on, and are shown, as they were until it ends. An edit made here meanwhile goes to the tune as it's now saved.

**A known fault:** once another tab has changed a playing tune's steps, an edit here that changes nothing, such as `60 ` for 60, ends the tune and stops the driver.

### Sending a tune (sending.tests, link.tests)
- "Copy link" gives an address with the name and the steps after its `#`, which no server sees. If the browser won't copy it, the page shows it.
- Opening a link shows its tune, and stops the driver. The tune is silent until "Play", and can't be edited until "Keep", which always adds a new tune.
- Until it's kept, its "Play" scrolls the picture of the shelf into view if any cup isn't wholly in view, which may leave "Pause" off the screen.
- If what follows the `#` is cut short, malformed, past a limit or no tune at all, the page says so and opens none of it. A link has no checksum, so one with a character changed in its middle may be another tune's.

### Presses (pressing.tests, test/mishaps.mjs)
- A press on a button or a field counts only if it began there. If another one slides under the finger, as when another tab removes a step, the tap does nothing.
- A notice stays until the press that clears it is over, so it moves and uncovers nothing under the finger.
- A tap on a notice presses nothing else. Anywhere but there, the page lets Chromium count a fingertip that just misses a button as on it.
- A press that begins on "Stop the driver" leaves the driver stopped, even if a tune ends before the press does.
- For half a second after a "Play" that scrolls the page, a second press within 24 pixels of the first does nothing.

### Screens (layout.tests, test/contrast.mjs)
- On a phone, the cups, the whole map and the driver's button are in view together, and side by side if it's held sideways. That holds down to 320 by 660, and 740 by 280. The tunes come below all of that.
- "New in the book" lies on a phone's readings, so it covers none of those three, nor the title, and only the latest one shows. A browser without CSS anchors leaves it in the bottom corner.
- The picture squeezes great heights to keep the cups in view.
- With forced colors, as in high contrast, the open tune has the system's highlight colors in the list. The page's words then have a contrast of 4.5 to 1, apart from those in pictures and on disabled buttons.

## The code

    stet run --watch                # serves the page, and rebuilds it after each edit
    stet prove --thorough
    stet test --thorough --scripts  # needs Chromium
    stet build && slow/beat.mjs     # times a discovery on large maps
    stet release                    # writes site/dist

| In site/src | Files |
|-|-|
| The physics | setting, cups, plank, motion, shelf, shelf_lemmas, shelf_replay |
| Tunes | tune, draft, performance, link |
| Naming rhythms, and mapping them | rhythm, atlas, geometry, shards, glaze |
| Sound | synth, speaker, web_audio |
| The state of the driver and the map | player, discoveries |
| The state of the tunes | tunes, saved_tunes, sending, receiving, notices, footnote |
| Pressing and scrolling | presses, scrolling |
| Views | app, scene, yard, china, score, swatch, map, pad, mosaic, book, tray, tune_list |
| What the page tests share | helpers, tune_helpers, screen_helpers |

The page uses Stet's look, icons, tabs, dialog, toasts, shortcuts and sortable. It leaves out these parts where they might seem to fit:
- extra/zoomable, because a drag on the map has to move the control.
- extra/data_table, because the five lines under the shelf are a moving score, in the shelf's order. A tune's steps are put in order by hand, and the tunes are a plain list of names.
- toasts for a tune's refusals, because on a phone they lie on the readings, out of sight of the tune.
- tooltips, because a box beside the pointer would cover the map in play. A region has an SVG title, which also names it for a screen reader.
