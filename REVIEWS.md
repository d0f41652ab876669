# Reviews

## 2027-01-09, at e4b50c0, after worms were added

**No bug found.**

### What I tried

- **The world:** 24 runs of 42 minutes, with random piling, digging, startles, delays and worms. At every tick I checked the oxygen books, air ahead of food, what a worm feeds, the button's state, ripeness at hatching, stores at laying and danger before each death. None failed, the mud's total held, and no father or female got stuck.
- **The page, in Chromium:** two runs of two minutes with random keys, reading all six cards every three seconds, and random clicks. Also tossing twice, changing or closing the card after a toss, holding `W`, keys while the help is open, scrolling the help and the card by key, letting go of a tool over a tag, touch, and the news in a hurry. I looked at pictures in five shapes of window, and of deeply dug and piled mud.
- **The forecasts:** left alone, the times foretold for Bram, Kip and Wade came true for all eight tides.
- **The trip for the next mouthful,** which README.md gives as a limit, cost no egg after a tide that he could have expected, in 200 tides left alone or in twelve runs of 40 tides with a piled door.

Nothing was run on a real GPU.

### For the owner to decide

None of these breaks the brief. The first matters most.

1. **A worm often can't help the father that you wanted it for.** The ticket wants a treat for one who's weak after a held ebb, and doesn't list air among what holds him up. The brief puts air first, and the program follows the brief.
   - Delay the ebb three times at 200 seconds, and toss Bram a worm at 310, when his belly is 5% full. He carries air past it for 47 seconds, his belly empties, and the sea takes it. His card never says why, though the help does.
   - With the first four ebbs each held for 45 seconds, 24 of 56 trial worms for fathers who were a quarter full or less were washed away. Left alone, a quarter of all trial worms had to wait for air, and the longest wait was 35 seconds.
2. **The card or the table can hide a worm,** which the ticket wants to be easy to see.
   - At 1120 by 700, one second of piling at Wade's door puts most of his worm behind his card.
   - With the table open, the card hides every door at 390 by 664, and the table hides Bram's worm at 844 by 390.
3. **A forecast for a shaped door can be far out,** since the mud settles. After three seconds of piling at Kip's door as the morning begins, tide 6 is foretold to miss it, and then covers it for 13 seconds. After three seconds of digging, tide 7 is foretold at 34 seconds, and stays for 16. README.md warns of the drift, but the page says only that it goes by the mud as it stands.
4. **A pinch ends a pause while Dig is chosen,** though it doesn't while Startle is. So on a phone, looking closer at a paused world can set it running.

### What's called proved

One sentence of README.md said more than the claims do: that the time for "Air" isn't too short. In a scratch copy I stopped the eggs from breathing behind a shut door. The claims of father.stet, conduct.stet, world.stet and words.stet were all still proved, and no egg was lost in 24 tides. The program does have them breathe in every tick, but that's only tested.
