# Reviews

## 2027-01-09, at e4b50c0, after worms were added

**No bug found.**

### What I tried

- **The world:** 24 runs of 42 minutes, with random piling, digging, startles, delays and worms. At every tick I checked the oxygen books, air ahead of food, what a worm feeds, the button's state, ripeness at hatching, stores at laying and danger before each death. None failed, the mud's total held, and no father or female got stuck.
- **The page, in Chromium:** two runs of two minutes with random keys, reading all six cards every three seconds, and random clicks. Also tossing twice, changing or closing the card after a toss, holding `W`, keys while the help is open, scrolling the help and the card by key, letting go of a tool over a tag, touch, and the news in a hurry. I looked at pictures in five shapes of window, and of deeply dug and piled mud.
- **The forecasts:** left alone, the times foretold for Bram, Kip and Wade came true for all eight tides.
- **The trip for the next mouthful,** which README.md gives as a limit, cost no egg after a tide that he could have expected, in 200 tides left alone or in twelve runs of 40 tides with a piled door.

Nothing was run on a real GPU.

### For the owner to decide

None of these breaks the brief. The first matters most.

1. **A worm often can't help the father that you wanted it for.** The ticket wants a treat for one who's weak after a held ebb, and doesn't list air among what holds him up. The brief puts air first, and the program follows the brief.
   - Delay the ebb three times at 200 seconds, and toss Bram a worm at 310, when his belly is 5% full. He carries air past it for 47 seconds, his belly empties, and the sea takes it. His card never says why, though the help does.
   - With the first four ebbs each held for 45 seconds, 24 of 56 trial worms for fathers who were a quarter full or less were washed away. Left alone, a quarter of all trial worms had to wait for air, and the longest wait was 35 seconds.
2. **The card or the table can hide a worm,** which the ticket wants to be easy to see.
   - At 1120 by 700, one second of piling at Wade's door puts most of his worm behind his card.
   - With the table open, the card hides every door at 390 by 664, and the table hides Bram's worm at 844 by 390.
3. **A forecast for a shaped door can be far out,** since the mud settles. After three seconds of piling at Kip's door as the morning begins, tide 6 is foretold to miss it, and then covers it for 13 seconds. After three seconds of digging, tide 7 is foretold at 34 seconds, and stays for 16. README.md warns of the drift, but the page says only that it goes by the mud as it stands.
4. **A pinch ends a pause while Dig is chosen,** though it doesn't while Startle is. So on a phone, looking closer at a paused world can set it running.

### What's called proved

One sentence of README.md said more than the claims do: that the time for "Air" isn't too short. In a scratch copy I stopped the eggs from breathing behind a shut door. The claims of father.stet, conduct.stet, world.stet and words.stet were all still proved, and no egg was lost in 24 tides. The program does have them breathe in every tick, but that's only tested.

## 2027-01-09, at d2c2ba4, a second look

**Two bugs, both in pinching on a phone.** I found none in the world's rules.

### What I tried

The last review looked mostly at the rules and the keys. I drove the site that `stet build` makes, in Chromium, with the browser's own touch, mouse and key events.

- **Gestures that begin on a control,** two mouse buttons at once, opening the help with a tool held down, keys after the focused button is disabled, Caps Lock, and dismissing the news.
- **A long visit:** 96 tides in a hurry, with the table and a card open. The heap stayed under 6 MB, and the last picture was sound. When I crashed the GPU's process, the world went on from where it was.
- **About 500 sizes of window,** with the table and a card open. The panels overlap only at 540 by 480 or less. The toolbar is slightly too wide at a width of 351.
- **The fry, the grazing and the mud,** in nine runs of 16 to 48 tides, with mud piled or dug at doors and by the creek. No father stood idle at his food for four seconds. A shaped door settles to within about half a unit of where it began, and stops there.

Touch was emulated, and nothing was run on a real phone or GPU.

### Bugs

1. **A pinch on the card can leave the viewer with no controls.**
   - **Input:** on a touch screen of 390 by 664, tap Kip's name. Spread two fingers on his card, which enlarges the whole page, here 1.7 times. Drag the card until its × is in sight, and tap that.
   - **Right answer:** pinching back, or dragging, brings the toolbar back. The help says to pinch to look closer, and that shouldn't cost the viewer every button.
   - **What it did:** only the picture is left on the screen, with no toolbar, title or names. Pinching, dragging and tapping twice don't undo the enlargement. Neither does turning the phone, or a reload, which loses the colony. With Startle chosen, the way out is to tap a burrow and pinch on the card again. With Dig chosen, that tap opens no card, and the tool can't be changed. A pinch on two names, or on the help, enlarges the page too.
2. **A pinch with one finger on a name digs the mud, and doesn't zoom.**
   - **Input:** at 390 by 664, as the morning begins, choose Dig. Put one finger on Kip's name at (110, 550) and another on his burrow at (110, 470), and spread them up and down for a second.
   - **Right answer:** the view zooms and the mud stays as it is, as README.md and the help say. That's what happens when both fingers are 30 pixels higher. A name has no visible edge, and lies just under the burrow that one would pinch.
   - **What it did:** there was no zoom, and it dug for the whole pinch. Tide 6's time at Kip's door went from 21 seconds to 33, and digging can't be undone. With Startle chosen, such a pinch doesn't zoom either, and nor does a mouse's wheel over a name.

### For the owner to decide

1. **The table can show no ▲ for a tide that's killing eggs.** It compares only the time that's left with the whole tide that he expects, as README.md says. Delay the ebb once at 40 seconds: tide 1's row then has no ▲, and 18 eggs die by 80 seconds. Left alone, tide 2's six marks are gone by 130 seconds, and its 47 eggs die after 150.
2. **About one fry in six never swims out to sea.** Left alone for 24 tides, 373 of 2,285 fade away at the water's surface while still over the flats, some of them in deep water. It's plainest at 695 to 700 seconds, as the ebb of tide 8 takes 100. The tally counts them as hatched, and README.md doesn't mention it.
3. **On an upright phone, the news covers the names and takes their taps.** At 390 by 664 and 33 seconds, two hatchings cover Otto's, Kip's and part of Mungo's, and a tap on Kip's does nothing.
4. **Holding `P` down** pauses and resumes at each repeat of the key, so it may end either way.
