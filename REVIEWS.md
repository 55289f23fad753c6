# Reviews

## 2027-01-08, at 1303ecf

Two bugs, both seen on the built page in headless Chromium. Touch was emulated, and no real phone or audio device was tried.

### Bugs

**1. On a touch screen, tapping a notice can remove a step for good.**
- Input: at 390 by 800 with touch, open `/#tune=BJYYBsgaCHgAAqoeBE5hcA.tea`, which is Nap, and press "Keep". Scroll until the first row of steps is at the foot of the screen (`scrollY` 665). Tap "Copy link". The bar "The link is copied." now hides those steps. Tap the bar near its right end, at (342, 778), as if to dismiss it.
- Right: Nap keeps its four steps. The finger was on the bar, and no step or "Remove" button could be seen.
- Seen: step 2, 200 at 26% × 8, is removed without a word, three times out of three. Nap has three steps after a reload too, and there's no undo. The same happens with 8 steps, and with 32 under "A tune can’t have more than 32 steps." A mouse click on the bar removes nothing.

**2. An edit that changes nothing ends a playing tune, once another tab has changed its steps.** This one is minor, and loses only the place in the tune.
- Input: play a tune whose first step has 60 blows, and pause it. In a second tab, open that tune and press "Add this setting". Back in the first, which still shows it paused, enter `60 `, with a space, as step 1's blows.
- Right: it stays paused. README.md says that a tune plays on when another tab changes it, and that "an edit that's refused or leaves the steps as they were" doesn't disturb the driver.
- Seen: the tune ends and the driver stops, though the edit changed no step.

### For the owner to decide

1. **Should a bounce that's too short to hear make a "Hop and rattle"?** At the opening 170 and 30%, Celadon has that name and "repeats 2 landings in 1 blow". The landings are 0.74 ms apart, and its lane shows one dot, as for "Once a blow". At 571 of the 12,221 settings, some cup's whole rattle takes under 3 ms. Each is a true landing, so no rule is broken.
2. **Is a stumble at 1,000 regions acceptable?** An earlier ticket asked for none, and README.md admits some. Here slow/beat.mjs stumbled in 3 runs of 8 at that size, by 46 to 106 ms, and in none of 8 on an empty map.
3. **Should removing a step have an undo?** It takes one press, and is saved at once.
4. **Should Pause stay in view when a linked tune is played?** The scroll to the cups took it off the screen on all four phone sizes, and also at 768 by 1024 and 1280 by 600.

### Tried, with nothing wrong

- All 12,221 settings for 80 blows each, in a native build of the shelf. Nothing panicked, and every cup had a name by blow 30. A separate model found a repeating label just when the landings had come around four times. The cups always settled, and the longest wait was about seven seconds, after 50 blows at 203 and 86%.
- Five random tunes of 32 steps, each paused 65 to 94 times, with frames of 1 to 400 ms. Each cup had the same chimes, as loud, as when they were played straight through. A tune of 2,048 blows had all of its thuds.
- Links with odd names (a newline, a NUL, 3,000 accents, 40 family emoji), a bad link over a playing tune, Back and Forward, and Play on nine sizes of screen.
- Double clicks, values past a limit, and leaving a field by another button, a drag, the map or another tab.
- Two tabs, one of them frozen or brought back by Back; deleting a paused tune from the other; crashes soon after an edit, a delete and a clear, and two in a row; blocked storage, which gets a notice; and a map of 12,000 regions, which opens in ten seconds.

### What's called proved

In a scratch copy, all 142 claims still proved with these five slips in it: saving a pattern during the wait, moving a tune on at "Pause", moving it on between blows, deleting a tune without asking, and sending a link with the wrong name. The committed code has none of them. README.md now says that those parts are only tested.
