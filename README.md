# Mouthfuls of Air

Six mudskipper fathers keep their eggs in pockets of air under a tidal flat. At each low tide they divide their time among feeding, driving crabs from the door and carrying air down by mouth. Each judges the need from his brood and the last four tides. In the cutaway, the silver pockets swell and dim, until a ripe brood is flooded and swims out to sea. A tide takes about a minute and a half, and a day takes five and a half minutes.

- **Startle** the crowd with a tap. Crabs dig in, and a father who's near drops his mouthful and hides.
- **Pile mud** or **dig**, to change how long a door stays open. The flats slowly settle back.
- **Delay the ebb** by up to 45 seconds at a time, and see how the fathers prepare for the next tide. Once the sea is going out, it's the next high water that's held.
- Open the **tide table** with its button or `T`, to see what's coming. The fathers can't.
- Tap a name, or a burrow while Startle is chosen, to see what that father knows. Scroll or pinch to look closer, hurry or pause, and press `?` for the keys.
- **Toss him a worm** with the button on his card, or `W`.

A silver bead above a nursery is a mouthful in store. While his door is open, an amber ring is one that the father still lacks for his eggs. With no eggs he has no rings, and his card says how much he wants before he courts, and its oxygen bar fills toward that. The card gives mouthfuls to the nearest tenth. But if he's short and the two figures would read the same, his store is rounded down, and what he wants or needs is rounded up.

It's written in Stet, and needs a browser that has WebGPU.

    stet run      # serves it at http://127.0.0.1:8080
    stet prove    # proves the claims
    stet test     # runs the tests, some of them in Chromium

## Fingers, and the news

- **Two fingers, each on the picture or a name,** zoom and move the view with any tool, and open no card. The wheel zooms over a name too.
- **If they land within a fifth of a second of each other,** no mud moves and a pause goes on. If the second is later, what the first did stays done.
- **One finger on the picture** waits that fifth of a second before it works a mud tool or ends a pause, and then makes up for the wait. A quicker tap does its work as it lifts. A mouse doesn't wait.
- **No pinch or double tap enlarges the page itself,** wherever it begins. Nor does a pinch on a trackpad, or the wheel with Ctrl held, which a page can't tell from one. One finger scrolls the card and the help, and the browser's zoom by menu or keys works.
- **The toolbar stays in reach,** over any name that the view brings to it.
- **The news** lies under the title, where on an upright phone it's clear of the names and takes the place of the first hint. With a card or the table open there, it moves down to the names. Except on its ×, a tap on it reaches whatever lies behind, be that a name or the flats.

## The tides, and what's foretold

The tides follow a cycle of eight. An ordinary high water is at a height of 26.5 to 30.5, and low water is always at −4.

| Place in the cycle | Name | High water | Stands at its height |
|-|-|-|-|
| 1, 4 | | ordinary | up to 6 seconds |
| 2, 3 | spring | 3 higher | 15 seconds longer |
| 5, 8 | | 8 lower | up to 6 seconds |
| 6, 7 | neap | 16 lower | up to 6 seconds |

A tide that misses a door adds nothing to that father's memory, and his ripe eggs wait, still breathing, for one that covers it. He judges by his memory alone, so spring tides cost eggs.

- **The dashed line** marks the coming high water. That's this tide's until the sea is going out, and then the next one's.
- **The tide table** has this tide and the next seven. A cell gives the seconds for which that tide has yet to cover a father's door, or a dash for no time at all. A time that's longer than the tide he now expects is marked with ▲. While his door is covered, this tide's cell is marked if the time for which he has been shut in, plus the time that's left, is longer than that. It goes by his own count, which stops at two minutes. A dash is never marked.
- **"Sea", on his card,** says when the coming high water will reach his door and how long it will stay, or else which tide in the table is the first that will. While the door is covered, it says when the sea will leave.
- **"Air", on his card,** says for how long his eggs would get all the oxygen that they want, growing as they go, if none were brought or let out.

Times are rounded down, and compared before rounding, so a cell of 0 is a time of under a second. The present sixtieth of a second is both in his count and in the time that's left, so a tide that's exactly as long as he expects is marked once it covers his door. Forecasts go by the mud as it stands and any delay that's been asked for, and follow a change in either at once. **They don't allow for mud settling,** so one for a door that's been piled or dug will drift.

## Worms

A worm lies on the mud at its father's door until he has eaten it, or the sea covers the door and washes it away. Crabs and the crowd ignore it. He can't be tossed one while one lies there or his door is covered, and there's no other limit. Tossing leaves a paused world paused.

- **He goes for it however full he is,** and leaves his grazing, his courting or his watch. If he's carrying air only so that he can court, he drops his mouthful. His tag reads "Eating a worm" from when he sets off, and the time counts as spent on food.
- **The sea, a fright and a crab at his door hold him up, and so does air that his eggs need.** The request for worms didn't list air, but the brief says that he puts air ahead of food whenever his expected need exceeds his store. So the worm waits until he has met that need.
- **Eating takes one unbroken second,** standing at his porch, or at his door if the porch is under water. Then his belly gains half of a full belly, or as much as fits. If he's interrupted, the worm stays whole, and he begins again.

## The rules that it keeps

These are proved for every father, through each tick of the world and each thing that the viewer can do to it.

- **Oxygen is accounted for.** What's in a chamber always equals the whole mouthfuls delivered, less what has been used or released, and no more is counted as used than the eggs breathe. Apart from the air that the nests begin with, a mouthful is delivered only if its father has spent half a second gulping it, and it then leaves his mouth. He gulps only on the surface, and never while the sea is over his door or the mud where he stands.
- **No brood is laid short.** A father courts only when his store is at least what he'd expect to need for sixty new eggs, by the tides that he remembers now, and at least two mouthfuls. Until then he carries air when he would otherwise court. He takes a female's clutch just when his nursery is empty, has a pocket, and holds what he'd expect to need for those eggs, whether or not his door is shut. Otherwise nothing of his changes. The five broods that the morning begins with are left out.
- **Air comes ahead of food.** A father eats nothing, not even a worm, while his expected need exceeds his store. He chooses to carry air instead, unless he's shut in, frightened or on the surface with a crab at his door. When none of those applies and the need is met, he chooses his worm if he has one, and otherwise to graze if his belly is under 70% full. A father who's that hungry never courts, and none eats while he stands in the sea.
- **A worm feeds only the father that it was tossed to, and only once.** One that's washed away feeds nobody. A toss leaves a worm at his door, unless one is there already or he's shut in, and changes nothing else in the world. No worm comes in any other way, and a father who has none never goes for one.
- **A worm lies whole until it's eaten or the sea covers the door,** whatever the crabs, the crowd or the viewer do. It's eaten only after an unbroken second at his porch or his door, and his belly then gains half of a full belly or as much as fits, less what he burns in any tick.
- **His judgment is sound.** He remembers for how long the sea really covered his door, up to two minutes. If his store meets his expected need as the sea shuts him in, and the tide is no longer than one that he remembers, he loses no egg until his door opens. That holds even if he floods the nursery or is left a new brood meanwhile, and whatever the crabs do. He doesn't always stock up in time, and eggs can still die after the ebb, before he has brought more air.
- **Unripe eggs are never flooded.** He chooses to flood just when the eggs are ripe and his door is covered. No flood begins in any other way, and one that has begun doesn't stop until the brood is gone. No oxygen is let out before the eggs are ripe, unless a crab is digging at that door while it's open. Whatever crabs or the viewer do, unripe eggs always have a pocket around them, though it may run out of oxygen.
- **A nursery with no eggs has no ripeness,** whether it has never had a brood, or its last one hatched or died. The eggs that a female leaves with a father begin from nothing, and ripen only while they get all the oxygen that they want. That the bar on his card shows this is only tested.
- **Every egg that's laid** is still in its nest, has hatched or is counted as lost. Eggs hatch only when they're ripe, and die only when there's no oxygen. The numbers of fathers and of the crowd never change.
- **No egg is lost without a warning** earlier in that spell without oxygen. The news warns once, as soon as the eggs lack the oxygen for a breath, whatever their father is doing, unless they're just hatching. There's no alarm for eggs that have enough, or whose flood has let out the stale air. That the page shows this news and marks his tag is only tested.
- **Mud is only ever moved.** Its total never changes, and each column stays between fixed heights.
- **High water doesn't end while any delay is left,** and a delay is used up only by holding the sea still.
- **The forecast is true.** For any tide, and a door that stays at any one height, the sea is over that door in just the ticks that were foretold, so long as no more delay is asked for. That leaves out a door that's settling after being piled or dug. Turning those ticks into the table's cells and marks, and choosing the card's sentence, is only tested.
- **Eggs never run short of oxygen sooner than "Air" says,** unless oxygen is let out by a crab or a flood. The time is just the number of full breaths that are left, at one to a tick. That the card shows it is only tested.
- **The viewer's tools change no nest, belly or memory** by themselves. A startle buries the crabs within its reach, frightens each father who's on the surface there and empties his mouth, and leaves the fathers beyond it alone.
- **A father holds no air in his mouth** while he defends the doorway, grazes, goes for a worm, courts or keeps watch.

The proofs stop at these places.

- They say what a father chooses and what he never does. That he gets anywhere is only tested, so none of them says that a mouthful arrives, a flood begins or a worm gets eaten.
- They say what a breath uses, and that eggs take at most one in a tick. That they take one in every tick is only tested, so none of them says that the oxygen does run out when "Air" says.
- They take the height of the sea and of the mud, when it's high water, and the reach of a startle, as the code works them out. The same goes for a crab that says it's digging at a door.
- They bind the methods that edit a world, so a new one has to leave every nest, belly and memory alone, and keep the mud's total. They wouldn't bind a plain function that's added to world.stet to edit one, or anything that builds a new one.
- They're about the world, and not the page. The compiler checks that no handler adds oxygen or eggs to a nest or lets oxygen out, except by stepping the world or making a new one, that none uses the browser's storage, and that stepping the world never consults a forecast, so no father goes by one. That the page keeps one world, steps it at the right pace and draws it truly is only tested.
- They don't rule out a panic. Indexes and counters that the compiler can't prove safe are checked at run time.

These are only tested.

- A father does what he has chosen: he gulps at his porch, or at his door if the porch is under water, lets go and floods under the dome, reaches dry food, hides for four seconds, and drives crabs off. A starving one takes about a third longer over each errand.
- Left alone for 24 tides, three differently seeded colonies each lose between 2% and 10% of the eggs that are laid, at least nine in ten of those in spring tides, and every father hatches at least 250.
- With no worm tossed, tide 25 begins with 2,285 hatched and 129 lost, and each father has the belly and the counts of eggs and mouthfuls that he had before there were worms.
- A father lands from a leap before he begins on a worm, and the time counts as spent on food. The button and `W` toss to the chosen father, the button is disabled when it should be, and a paused world stays paused. In windows of ten shapes the button is at least 44 pixels each way, and needs no scrolling.
- A female who finds too little oxygen goes straight back up, and is free to answer anyone later.
- A delayed ebb costs eggs at first, and far fewer once it's remembered: under 80 in the 24 tides after the first, when each is delayed by 45 seconds. A higher door leads to a smaller expectation. A stocked father whose flood outlasts the tide loses no eggs.
- A colony whose table and cards are open for 24 tides ends with the same tally as one that nobody looks at.
- Ripe eggs behind a door that a neap misses hatch in the next tide that covers it, or in that neap if the door is dug.
- The tides' heights and timing, the mud tools, how a crab behaves and how fast it lets air out, courtship, the fry's way out, and the camera.
- The view's keys work wherever the focus is, one press of `U` is half a second of a mud tool, and only the pointer's main button uses a tool. In windows of ten shapes, the tags, the hint, the title and the toolbar stay apart, and so do the tide table, the card, the title and the toolbar. At 1120 by 700, the table ends above the highest that a door can be, until the view is zoomed or moved.
- Two fingers that land together on the picture or the names change only the view, with each tool, and one finger digs as much as a mouse. No pinch at any of 21 places enlarges the page, whatever is open, and the toolbar stays in reach. On upright phones of eight sizes the news is clear of the names, the title and the toolbar, and where it covers a name, a tap gets through. Touch is emulated, and hasn't been tried on a real phone. A trackpad's pinch and a double tap have no test, and were only tried by hand in Chromium.
- A father's store reads as less than what he wants or needs just when it is less.
- The beads and rings count what they should, and the smallest pocket is drawn over every egg.
- The picture and the text. site/src/app.tests opens the page on a software GPU, looks for each kind of creature and for the pockets, eggs, beads, worm, sea and dashed line, and reads the tags, the card, its ripeness and oxygen bars, the tide table, the news and the tally. It can't read the red of danger or see the table's ▲, only which are marked, and it hasn't been run on a real GPU.

## Limits

- **His need doesn't include the trip for the next mouthful.** His margin is a fifth of a tide, and the trip takes about four seconds. So if he remembers only short tides, as behind a door that's been piled high, he can meet his need and still lose eggs just after the ebb: three, for a tide of eight seconds.
- **The keys reach only the chosen father's door.** `U` uses the tool there, and does nothing if no father is chosen. Only a pointer can shape the mud between doors, or startle the crowd or a crab from a distance.
- **A second finger counts from when the browser reports it,** and only on the picture or a name. So the first may begin to dig if the page stalls just then, or if the other lands on a card or the toolbar.
- **A delay doesn't stop an ebb that has begun.** It holds the sea only at high water.
- **About one fry in six fades away over the flats,** and never swims out to sea. The tally still counts it as hatched.
- **Holding `P`, `H` or `T` toggles at each repeat of the key,** so it may end either way.

## Where the brief was silent

- The sea, a fright and a crab at the door all come ahead of air. A crab leaves a door that the sea has covered.
- He expects the longest of his last four tides, and a fifth as long again. Under three seconds isn't a tide, and he stops counting at two minutes.
- Eggs ripen after 170 seconds of breathing, and by then they use twice the oxygen that new ones do. Without any, two die each second.
- Once he has begun to let the air out, it all goes and the eggs hatch, even if the ebb opens his door meanwhile. Fry wait in the shaft until the sea is five units over the door, so those that hatch in a neap may wait for a tide or two.
- A worm lands at once, and he sets off in the next tick, so while the world is paused his tag doesn't change.
- Hunger keeps a father from courting. Once his belly is under a quarter full it slows him too, except when he bolts for cover, but no adult dies.
- A tap on the tide table reaches the flats behind it. In a small window, the table and the card cover some of the burrows, and the card may have to be scrolled. While a worm lies at his door, the card draws up to end above the doors, so that the worm can be seen. It can still hide one on piled mud or in a view that's been moved, or on an upright phone with the table open.
- Nothing is saved, and every visit begins on the same morning, with five broods already under way.

## The code

It's all in site/src.

| Folder | What's in it |
|-|-|
| rules/ | Oxygen, eggs, memory, the choice of duty, mud, the tide and its forecast. The state is in whole numbers. |
| life/ | The creatures and how they move. Start with world.stet and father.stet. The rules that they claim are in conduct.stet. |
| paint/ | The shaders. Start with picture.stet. There are no images, since each shape is cut out of a quad. |
| page/ | The frame loop, the camera and the controls. |

The page uses Stet's look, icons, dialog, toasts, tooltips, shortcuts, extra/gestures and extra/data_table. It leaves out extra/zoomable, which scales markup: the canvas has to be redrawn at each zoom to stay sharp, and a drag has to work the mud tools.
