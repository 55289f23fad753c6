# Reviews

## 2027-01-08, at 1303ecf

Two bugs, both seen on the built page in headless Chromium. Touch was emulated, and no real phone or audio device was tried.

### Bugs

**1. On a touch screen, tapping a notice can remove a step for good.**
- Input: at 390 by 800 with touch, open `/#tune=BJYYBsgaCHgAAqoeBE5hcA.tea`, which is Nap, and press "Keep". Scroll until the first row of steps is at the foot of the screen (`scrollY` 665). Tap "Copy link". The bar "The link is copied." now hides those steps. Tap the bar near its right end, at (342, 778), as if to dismiss it.
- Right: Nap keeps its four steps. The finger was on the bar, and no step or "Remove" button could be seen.
- Seen: step 2, 200 at 26% × 8, is removed without a word, three times out of three. Nap has three steps after a reload too, and there's no undo. The same happens with 8 steps, and with 32 under "A tune can’t have more than 32 steps." A mouse click on the bar removes nothing.

**2. An edit that changes nothing ends a playing tune, once another tab has changed its steps.** This one is minor, and loses only the place in the tune.
- Input: play a tune whose first step has 60 blows, and pause it. In a second tab, open that tune and press "Add this setting". Back in the first, which still shows it paused, enter `60 `, with a space, as step 1's blows.
- Right: it stays paused. README.md says that a tune plays on when another tab changes it, and that "an edit that's refused or leaves the steps as they were" doesn't disturb the driver.
- Seen: the tune ends and the driver stops, though the edit changed no step.

### For the owner to decide

1. **Should a bounce that's too short to hear make a "Hop and rattle"?** At the opening 170 and 30%, Celadon has that name and "repeats 2 landings in 1 blow". The landings are 0.74 ms apart, and its lane shows one dot, as for "Once a blow". At 571 of the 12,221 settings, some cup's whole rattle takes under 3 ms. Each is a true landing, so no rule is broken.
2. **Is a stumble at 1,000 regions acceptable?** An earlier ticket asked for none, and README.md admits some. Here slow/beat.mjs stumbled in 3 runs of 8 at that size, by 46 to 106 ms, and in none of 8 on an empty map.
3. **Should removing a step have an undo?** It takes one press, and is saved at once.
4. **Should Pause stay in view when a linked tune is played?** The scroll to the cups took it off the screen on all four phone sizes, and also at 768 by 1024 and 1280 by 600.

### Tried, with nothing wrong

- All 12,221 settings for 80 blows each, in a native build of the shelf. Nothing panicked, and every cup had a name by blow 30. A separate model found a repeating label just when the landings had come around four times. The cups always settled, and the longest wait was about seven seconds, after 50 blows at 203 and 86%.
- Five random tunes of 32 steps, each paused 65 to 94 times, with frames of 1 to 400 ms. Each cup had the same chimes, as loud, as when they were played straight through. A tune of 2,048 blows had all of its thuds.
- Links with odd names (a newline, a NUL, 3,000 accents, 40 family emoji), a bad link over a playing tune, Back and Forward, and Play on nine sizes of screen.
- Double clicks, values past a limit, and leaving a field by another button, a drag, the map or another tab.
- Two tabs, one of them frozen or brought back by Back; deleting a paused tune from the other; crashes soon after an edit, a delete and a clear, and two in a row; blocked storage, which gets a notice; and a map of 12,000 regions, which opens in ten seconds.

### What's called proved

In a scratch copy, all 142 claims still proved with these five slips in it: saving a pattern during the wait, moving a tune on at "Pause", moving it on between blows, deleting a tune without asking, and sending a link with the wrong name. The committed code has none of them. README.md now says that those parts are only tested.

## 2027-01-08, a second review, at 01554b8

Four more bugs, all seen on the built page in headless Chromium. Touch and high contrast were emulated, and no real phone or audio device was tried. The code hasn't changed since the review above, so its bugs and questions stand.

### Bugs

**1. On a narrow phone, after a bad link, a tap on one tune's bin can delete the next tune.**
- Input: at 360 by 740 with touch, make three tunes of one, two and three steps, and leave each named "Untitled". Open `/#tune=BJYY`, a link that's cut short, which gets its sentence. Scroll to "Your tunes", and tap the second tune's bin 12 pixels below its middle, well inside that 44-pixel button. Answer "Delete" to "Delete “Untitled”?".
- Right: the tune of two steps goes, since its bin was under the finger. It does so without the bad link.
- Seen: the tune of three steps goes for good, three times out of three, and likewise at 320 wide. The question names the wrong tune, which helps only if the names differ. At 320, 344 and 360 wide, a tap on the lower third of a tune opens the next one too. At 375 and wider, it opened the right one.

**2. "Stop the driver" leaves the driver going, if a number of blows has just been typed.**
- Input: open `/#tune=BJYYBsgaCHgAAqoeBE5hcA.tea`, which is Nap, and press "Keep" and "Play". During step 1, type `12` as its blows, without Enter. Press "Stop the driver".
- Right: the driver stops. README.md says that this button and a change to the steps each "end it and stop the driver".
- Seen: the edit is kept and the tune ends, but the driver goes on by hand at 150 and 24%, with ten thuds in the next four seconds. The button still reads "Stop the driver". If the tune was paused, that press starts the silent driver hammering. It happened every time, by mouse at 1280 by 900 and by touch at 390 by 800. With nothing typed, it stops.

**3. A double tap on a linked tune's "Play" drives by hand, and the tune is never heard.** This one is minor, since a single tap works.
- Input: at 375 by 667 with touch, open Nap's link, and tap "Play" twice, 110 ms apart.
- Right: Nap plays, as it does at 390 by 800. Both taps were aimed at "Play".
- Seen: the page scrolls, and the second tap presses the map. The tune ends in its wait, and the driver goes on at 135 and 19%, which isn't in Nap. The same happens at 320 by 660, 768 by 1024 and 844 by 390, at other settings, three times out of three at each.

**4. In high contrast, the open tune's name can't be read in the list.** This one is minor too.
- Input: turn on forced colors, as Windows' contrast themes do, and open a tune.
- Right: its name under "Your tunes" is legible.
- Seen: it's white on cream with the light theme, and black on dark brown with the dark one.

### For the owner to decide

1. **Should a reload keep what's still being typed?** A new name that hasn't had Enter is lost without a word at a reload, or if the address changes to a link. README.md allows that, since typing takes effect only at Enter or on leaving the field.

### Tried, with nothing wrong

- 2.7 hours of random play on the built page, at ten frames a second on a supplied clock, which mapped 372 regions. Nothing panicked, and every hold of 17 seconds was on the map. In eight real minutes of a wild loop, none of 9,394 sounds was booked late, and memory stayed level.
- 350 clicks and taps on a map of 150 regions, at five sizes from 740 by 280 to 2560 by 1300. Each went to the setting of the region that was drawn there.
- Two windows in view at once. Both kept all 24 regions that they found side by side, and every step that they added in turn to one tune, down to 20 ms apart.
- A reload 0 to 150 ms after an edit, clearing the site's data under an open page, and a list of 500 tunes.
- The release build over plain HTTP, where Elevenses had its ticket's counts of thuds and landings, and was kept. Links with a query, with `index.html` and with `%3D`.
- Names that begin with a byte order mark or a right-to-left override, and ones of 40 flags, or of 40 Hindi, Korean or Thai syllables, all through a link. Blows such as `007`, `1e1`, `0x10` and thirty nines.
- A held Enter on "Remove" and on a bin, a double tap on "Remove", and one on a bin that the question's "Delete" then covers, with its taps up to a quarter of a second apart. Moving a step by two clicks, and by the keys while its tune plays. Dark mode.
