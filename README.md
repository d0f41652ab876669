# Mouthfuls of Air

This is a small world to watch and meddle with, in a browser. Six mudskipper fathers keep their eggs in pockets of air under a tidal flat. At each low tide they divide their time among feeding, driving crabs from the door and carrying air down by mouth. In a cutaway of the mud you see the silver pockets swell and dim, until a ripe brood is flooded and swims out to sea.

## Running it

It's written in Stet, and needs a browser that has WebGPU. Run this in the project's folder, and open http://127.0.0.1:8080.

    stet run

1. Press `P` at once to pause, and `T` for the tide table. Tide 6's row reads 29, 30, 21, 22, –, –. Those are the seconds for which it will cover each door, and it will miss the last two.
2. Click Kip's name. His card says "56 eggs, ready to hatch".
3. Press `D` and then `U`, to dig at his door. The pause ends, and half a second later his 21 has become 29.
4. Watch for half a minute. The sea comes in, he floods his nursery, and the news says "Kip's 56 eggs have hatched."

Press `?` for all the keys. Nothing is saved, so every visit begins on the same morning, with five broods under way.

## The world

### The tides

A tide takes about a minute and a half, and a day takes five and a half minutes. The world moves in ticks of a sixtieth of a second. Low water is always at a height of −4, and high waters follow a cycle of eight.

| Place in the cycle | Name | High water | Stands at its height |
|-|-|-|-|
| 1, 4 | | ordinary, which is 26.5 to 30.5 | up to 6 seconds |
| 2, 3 | spring | 3 higher | 15 seconds longer |
| 5, 8 | | 8 lower | up to 6 seconds |
| 6, 7 | neap | 16 lower | up to 6 seconds |

### The fathers

A father remembers for how long the last four tides covered his door. He stops counting at two minutes, and doesn't count a tide that misses his door or stays under three seconds. He expects the longest of the four and a fifth as long again, and his *need* is the oxygen that his eggs would want in that time. He goes by memory alone, so spring tides cost eggs.

In each tick he does the first of these that applies.

1. While the sea covers his door he's shut in, and floods the nursery if his eggs are ripe.
2. After a fright he hides, for four seconds.
3. If he's on the surface and a crab is at his door, he drives it off. A crab that digs there lets air out, but leaves a door that the sea has covered.
4. If his need exceeds his store, he carries air. He gulps it at his porch, or at his door if the porch is under water, and lets it go under the nursery's dome.
5. If he has a worm, he goes for it, however full he is.
6. If his belly is under 70% full, he grazes, and goes on until it's nearly full.
7. If he has eggs, he keeps watch. Otherwise he carries air until he has what sixty new eggs would need, and at least two mouthfuls, and then he courts.

A belly that's under a quarter full slows him, except when he bolts for cover. A starving father takes about a third longer over each errand, but no adult dies.

### The eggs

A female lays just when his nursery is empty, has a pocket, and holds what he'd expect her clutch to need, whether or not his door is shut. If she finds too little oxygen she goes straight back up, and is free to answer anyone later.

Eggs ripen after 170 seconds of getting all the oxygen that they want, and by then they use twice what new ones do. Without any, two die each second. Ripe eggs wait, still breathing, for a tide that covers their door. Once he has begun to let the air out, it all goes and they hatch, even if the ebb opens his door meanwhile. Fry wait in the shaft until the sea is five units over the door, so those that hatch in a neap may wait for a tide or two.

## What you can do

- **Startle** the crowd with a tap. Crabs within reach dig in, and a father who's on the surface there drops his mouthful and hides.
- **Pile mud** or **dig,** to change how long a door stays open. The flats slowly settle back.
- **Delay the ebb** by up to 45 seconds at a time. A delay holds the sea only at high water, so once the sea is going out, it's the next tide that's held.
- **Open a father's card** by tapping his name, or his burrow while Startle is chosen.
- **Toss him a worm** with the button on his card, or `W`.
- **Hurry** or **pause** the world, and scroll or pinch to look closer.

Only the pointer's main button uses a tool. `U` uses it at the chosen father's door, for half a second if it's a mud tool, and does nothing if no father is chosen. The view's keys work wherever the focus is.

### Worms

A worm lands at once, and lies whole at his door until he has eaten it or the sea covers the door and washes it away. Crabs and the crowd ignore it, and it waits while he has air to carry for his eggs. He can't be tossed one while one lies there or his door is covered, and there's no other limit. Tossing leaves a paused world paused, and his tag doesn't change until the next tick.

His tag reads "Eating a worm" from when he sets off, and the time counts as spent on food. He drops any mouthful that he was carrying only so that he could court, and lands from any leap. Eating takes one unbroken second, in the place where he'd gulp, and if he's interrupted he begins again. His belly then gains half of a full belly, or as much as fits.

### Fingers

- **Two fingers, each on the picture or a name,** zoom and move the view with any tool, and open no card. The wheel zooms over a name too.
- **One finger on the picture** waits a fifth of a second before it works a mud tool or ends a pause, and then makes up for the wait. A quicker tap does its work as it lifts, and a mouse doesn't wait. If a second finger lands within that time, no mud moves and a pause goes on. If it lands later, what the first did stays done.
- **No pinch or double tap enlarges the page itself,** wherever it begins. Nor does a pinch on a trackpad, or the wheel with Ctrl held, which a page can't tell from one. One finger scrolls the card and the help, and the browser's zoom by menu or keys works.

## What the page shows

- **A silver bead** above a nursery is a mouthful in store. While his door is open, an amber ring is one that he still lacks for his eggs.
- **The dashed line** marks the coming high water. That's this tide's until the sea is going out, and then the next one's.
- **The tide table** has this tide and the next seven. A cell gives the seconds for which that tide has yet to cover a door, or a dash for no time at all. ▲ marks a time that's longer than the tide he now expects, and never a dash. While he's shut in, this tide's mark goes by his own count plus the time that's left. The present tick is in both, so a tide that's exactly as long as he expects is marked once it covers his door.
- **"Oxygen", on his card,** gives his store and his need. With no eggs he has no rings, so it gives what he wants before he courts, and its bar fills toward that. Mouthfuls are to the nearest tenth, but if he's short and the two figures would read the same, the first is rounded down and the second up.
- **"Sea"** says when the coming high water will reach his door and how long it will stay, or else which tide in the table is the first that will. While the door is covered, it says when the sea will leave.
- **"Air"** says for how long his eggs would get all the oxygen that they want, growing as they go, if none were brought or let out.
- **The news** lies under the title, where on an upright phone it's clear of the names and takes the place of the first hint. With a card or the table open there, it moves down to the names.

Times are rounded down, and compared before rounding, so a cell of 0 is under a second. Forecasts go by the mud as it stands and any delay that's been asked for, and follow a change in either at once.

A tap on the tide table, or on any of the news but its ×, reaches whatever lies behind. The toolbar stays in reach, over any name that the view brings to it. While a worm lies at his door, the card draws up to end above the doors.

## What's proved

`stet prove` proves these for every father, through each tick and each thing that you can do to the world.

- **Oxygen is accounted for.** A chamber holds the whole mouthfuls delivered, less what has been used or released, and no more is counted as used than the eggs breathe. Apart from the air that the nests begin with, each mouthful took its father half a second to gulp, and then left his mouth. He gulps only on the surface, and never while the sea is over his door or the mud where he stands. His mouth holds no air while he defends, grazes, goes for a worm, courts or keeps watch.
- **Air comes ahead of food.** He chooses by the first six rules above, and courts only when the seventh lets him. He eats nothing, not even a worm, while his need exceeds his store or he stands in the sea. How long a fright or a meal lasts is only tested.
- **No brood is laid short.** He takes a clutch just when his nursery is ready for it, as given above, and otherwise nothing of his changes. That leaves out the morning's five broods.
- **His judgment is sound.** He remembers for how long the sea really covered his door, up to two minutes. If his store meets his need as the sea shuts him in, and the tide is no longer than one that he remembers, he loses no egg until his door opens. That holds whatever the crabs do, and even if he floods the nursery or is left a new brood. He doesn't always stock up in time.
- **Unripe eggs are never flooded.** A flood begins only by his choice, and doesn't stop until the brood is gone. No oxygen is let out before the eggs are ripe, unless a crab is digging at that door while it's open. Unripe eggs always have a pocket around them, though it may run out of oxygen.
- **Every egg that's laid** is in its nest, has hatched or is counted as lost. New eggs begin from nothing, ripen only on all the oxygen that they want, hatch only when ripe, and die only when there's none. A nursery with no eggs has no ripeness.
- **No egg is lost without a warning** earlier in that spell without oxygen. The news warns once, as soon as the eggs lack a breath, whatever their father is doing, unless they're just hatching. There's no alarm for eggs that have enough, or whose flood has let out the stale air.
- **A worm feeds only the father that it was tossed to, and only once.** A toss that's allowed leaves one at his door, and changes nothing else. No worm comes in any other way, and a father who has none never goes for one. It goes only when the sea takes it, which feeds nobody, or after his unbroken second at his porch or his door. He then gains what's given above, less what he burns in any tick.
- **The forecast is true.** For a door that stays at one height, the sea is over it in just the ticks that were foretold, so long as no more delay is asked for.
- **Eggs never run short sooner than "Air" says,** unless a crab or a flood lets oxygen out. The time is the number of full breaths that are left, at one to a tick.
- **Your tools change no nest, belly or memory** by themselves. A startle buries each crab within its reach, frightens each father on the surface there and empties his mouth, and leaves the fathers beyond it alone.
- **Mud is only ever moved.** Its total never changes, and each column stays between fixed heights. The numbers of fathers and of the crowd never change either.
- **High water doesn't end while any delay is left,** and a delay is used up only by holding the sea still.

The proofs stop at these places.

- They say what a father chooses and what he never does, and not that a mouthful arrives, a flood begins or a worm gets eaten. They say that eggs take at most one breath in a tick, and not that the oxygen does run out when "Air" says.
- They take some things as the code works them out: the heights of the sea and the mud, when it's high water, the reach of a startle, and a crab's word that it's digging.
- They bind every method that edits a world, even a new one. They wouldn't bind a plain function in world.stet that edits one, or anything that builds a new one.
- They're about the world, and not the page. The compiler does check that no handler adds oxygen or eggs or lets oxygen out, except by stepping the world or making a new one. It also checks that none uses the browser's storage, and that stepping the world never consults a forecast.
- They don't rule out a panic. Indexes and counters that can't be proved safe are checked at run time.

## What's only tested

`stet test` runs the tests. Those of the page use Chromium, and take ten minutes or more.

- **The creatures.** A father carries out what he has chosen, eggs breathe in every tick, and crabs, females and fry behave as described.
- **The colony.** Left alone for 24 tides, each of three seeds loses 2% to 10% of its eggs, nine in ten or more of those in spring tides, and every father hatches at least 250. The page's colony has then hatched 2,285 and lost 129, whether or not anyone looks at the table and the cards.
- **The tides and the mud.** The tests cover the tides' heights and timing, and the mud tools. A higher door leads to a smaller expectation, and digging brings a neap to a door that it would have missed. A delayed ebb costs eggs until it's remembered: with every tide delayed by 45 seconds, under 80 die in the 24 after the first.
- **The text.** The tags, the card and its bars, the table's cells and marks, the news and the tally are read back. A store reads as less than its goal just when it is less.
- **The picture.** Each kind of creature is looked for, as are the pockets, eggs, beads, rings, worm, sea and dashed line. The smallest pocket is drawn over every egg.
- **The controls.** The page keeps one world and steps it at the right pace. The keys, the mouse, the camera and fingers work as described, and one finger digs as much as a mouse.
- **The layout.** In windows of ten shapes, the tags, the hint, the title and the toolbar stay apart, and so do the table, the card, the title and the toolbar. The worm's button is at least 44 pixels each way, and needs no scrolling. On upright phones the news is clear of the names, the title and the toolbar. At 1120 by 700 the table ends above the highest that a door can be, until the view is moved.

Nothing has been run on a real GPU or a real phone. The tests can tell what's marked, but can't see the ▲ or the red of danger. A trackpad's pinch and a double tap were only tried by hand.

## Limits

- **His need doesn't include the trip for the next mouthful,** which takes about four seconds. So if he remembers only short tides, as behind a door that's piled high, he can meet his need and still lose eggs just after the ebb: three, for a tide of eight seconds.
- **Forecasts don't allow for mud settling,** so one for a door that's been piled or dug will drift.
- **About one fry in six fades away over the flats,** and never swims out to sea. The tally still counts it as hatched.
- **Holding `P`, `H` or `T` toggles at each repeat of the key,** so it may end either way.
- **The keys reach only the chosen father's door.** Only a pointer can shape the mud between doors, or startle the crowd or a crab from a distance.
- **A second finger counts from when the browser reports it,** and only on the picture or a name. So the first may begin to dig if the page stalls just then, or if the other lands on a card or the toolbar.
- **In a small window, the table and the card cover some burrows,** and the card may have to be scrolled. It can hide a worm on piled mud, in a view that's been moved, or on an upright phone with the table open.

## The code

It's all in site/src, and each file's tests lie beside it.

| Folder | What's in it |
|-|-|
| rules/ | Oxygen, eggs, memory, the choice of duty, mud, the tide and its forecast. The state is in whole numbers. |
| life/ | The creatures and how they move. Start with world.stet and father.stet. The rules that they claim are in conduct.stet. |
| paint/ | The shaders. Start with picture.stet. There are no images, since each shape is cut out of a quad. |
| page/ | The controls and the camera. session.stet holds the world, frames.stet steps and draws it, and tools.stet works the tools. viewer.tests has the helpers for testing the page. |

The page uses Stet's look, icons, dialog, toasts, tooltips, shortcuts, extra/gestures and extra/data_table. It leaves out extra/zoomable, which scales markup: the canvas has to be redrawn at each zoom to stay sharp, and a drag has to work the mud tools.
