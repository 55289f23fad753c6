# The Rattling Tea Shelf

Control the pile driver next door, and play a shelf of five cups. Each blow throws them up, and they ring as they land. Their weight, bounciness and place on the shelf give each its own rhythm. The page synthesizes all of its sound.

It's written in Stet, whose pages are experimental. It has been tried only in Chromium.

## Playing

- **Drag the brass knob** right for speed and up for force. Once it has the focus, the arrow keys move it one step, or ten with Shift. A change applies from the next blow.
- **Hold it still** for a few seconds. When all five cups' rhythms have names, the pattern is set in the map as a piece of china, with a petal for each cup.
- **Click a region** to return to the exact setting where it was heard. The tabs color the map by one cup.
- **Fill the rhythm book.** It has ten rhythms, with a hint for each, and its cups lead back to where they played them.

The browser keeps the map between visits. The shelf pauses while its tab is hidden.

A region always gives back its setting, and usually its pattern. The cups are never reset, so at some settings what they do depends on how they were moving when you arrived. Such a region shows its latest pattern.

## Its rules

**Each chime comes from exactly one landing.**
- Proved: a landing happens just when a cup in the air meets its saucer, and each tick reports the cups that landed, once each. The one function that can ask for a chime asks for one for each landing that it's given.
- Only tested: that a frame passes each tick's landings to that function once, unless the page is muted, and what a chime's samples are.
- Neither: the calls to Web Audio. Page tests run them, but don't listen.

**A cup stays seated until the shelf drops away faster than it can fall.**
- Proved: in a tick, a seated cup leaves exactly when its saucer ends up below where free fall would take the cup. A cup never sinks through its saucer, only gravity acts on it in the air, and it never bounces away faster than it arrived.
- Only tested: the saucer's path and the gravity that are given to that rule, and a change of speed in mid-air. Take-offs and flights are compared with a plain model in seconds.

**A rhythm is labeled as repeating only after the same list of landings has come around four times.**
- Proved: whenever a cup's rhythm is a repeating one, its record of landings ends with the same round four times in a row. That round is never silent, and a tick adds to the record just when the cup lands.
- Only tested: that the record is divided into blows and timed rightly, that a round which has come four times is always noticed, which name it gets, and the label on the page.

Two landings are the same if they come in the same 48th of a blow, which is 5 to 10 ms, however loud they are. A round can be up to six blows long, and the count starts again when the setting changes. If no round is taking hold after twelve blows, or none has come four times after thirty, the cup is "Drifting" or in "Wild clatter". Those two and "Sitting still" are the labels that aren't repeating.

**Clicking a region returns the driver to that setting.**
- Proved: a place on the map belongs to its nearest discovery, unless all of them are out of reach. Recording a pattern puts it at or near its setting, loses no earlier one and invents no other.
- Only tested: the measure of distance that those claims use, the regions' outlines, clicks and drags, and saving.

## The code

    stet run --watch                # serves the page
    stet prove --thorough
    stet test --thorough --scripts  # needs Node 22.15 or later, and Chromium
    stet release                    # writes site/dist

| In site/src | Files |
|-|-|
| The physics | setting, cups, plank, motion, shelf |
| Naming rhythms, and mapping them | rhythm, atlas, geometry, shards, glaze |
| Sound | synth, speaker, web_audio |
| State | player, discoveries |
| Views | app, scene, yard, china, score, swatch, map, pad, mosaic, book |

The physics is a toy's. Cups move only up and down, and don't affect each other. Weight decides the speed at which a cup's part of the plank swings most. The picture squeezes great heights to keep the cups in view.

The page uses Stet's look, icons, tabs, dialog, toasts and shortcuts. It leaves out three parts that might seem to fit:
- extra/zoomable, because a drag on the map has to move the control.
- extra/data_table, because the five lines under the shelf are a moving score, in the shelf's order.
- tooltips, because a box beside the pointer would cover the map in play. A region has an SVG title, which also names it for a screen reader.
