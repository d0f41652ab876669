# Mouthfuls of Air

Six mudskipper fathers keep their eggs in pockets of air under a tidal flat. At each low tide they divide their time among feeding, driving crabs from the door and carrying air down by mouth. Each judges the need from his brood and the last four tides. In the cutaway, the silver pockets swell and dim, until a ripe brood is flooded and swims out to sea. A tide takes about a minute and a half, and a day takes five and a half minutes.

- **Startle** the crowd with a tap. Crabs dig in, and a father who's near drops his mouthful and hides.
- **Pile mud** or **dig**, to change how long a door stays open. The flats slowly settle back.
- **Delay the ebb** by up to 45 seconds at a time, and see how the fathers prepare for the next tide.
- Tap a burrow or a name to see what that father knows. Scroll or pinch to look closer, hurry or pause, and press `?` for the keys.

A silver bead above a nursery is a mouthful in store, and an amber ring is one that the father still lacks.

It's written in Stet, and needs a browser that has WebGPU.

    stet run      # serves it at http://127.0.0.1:8080
    stet prove    # proves the claims
    stet test     # runs the tests, some of them in Chromium

## The rules that it keeps

These are proved.

- **Oxygen is accounted for.** What's in a chamber always equals the whole mouthfuls delivered, less what has been used or released. A father delivers only a mouthful that he has gulped, and he can't gulp while the sea is over his door.
- **Air comes ahead of food.** A father eats nothing while his expected need exceeds his store. He chooses to carry air then, unless he's shut in, frightened or facing a crab. When none of those applies and the need is met, a hungry father chooses to feed.
- **His judgment is sound.** If his store meets his expected need and nothing leaks, no egg is lost to a tide that's no longer than one that he remembers.
- **Unripe eggs are never flooded.** He chooses to flood just when the eggs are ripe and his door is covered, and he lets no oxygen out before they're ripe. Whatever crabs or the viewer do, unripe eggs always have a pocket around them, though it may run out of oxygen.
- **A nursery with no eggs has no ripeness,** whether it has never had a brood, or its last one hatched or died. The eggs that a female leaves with a father begin from nothing, and ripen only while they get all the oxygen that they want. That the bar on his card shows this is only tested.
- **Every egg that's laid** is still in its nest, has hatched or is counted as lost.
- **Mud is only ever moved.** Its total never changes, and each column stays between fixed heights.

These are only tested.

- A father notices the sea, frights and crabs, and does what he has chosen: he gulps at the surface, lets go under the dome, reaches his food, and drives crabs off.
- Left alone for fifteen tides, three differently seeded colonies each raise brood after brood and lose no eggs. That isn't promised, since crabs can keep a father from his work.
- A delayed ebb costs eggs at first, and far fewer once it's remembered. A higher door leads to a smaller expectation.
- The tide's timing, the tools, courtship, the fry's way out, and the camera.
- The picture and the text. site/src/app.tests opens the page on a software GPU, looks for each kind of creature and for the pockets, eggs, beads and sea, and reads the tags, the card, its ripeness bar and the tally. It hasn't been run on a real GPU.

## Where the brief was silent

- The sea, a fright and a crab at the door all come ahead of air.
- He expects the longest of his last four tides, and a fifth as long again. Under three seconds isn't a tide, and he stops counting at two minutes.
- Eggs ripen after 170 seconds of breathing, and by then they use twice the oxygen that new ones do. Without any, two die each second.
- Once he has begun to let the air out, it all goes and the eggs hatch, even if the ebb opens his door meanwhile. The fry then wait in the shaft for the next tide.
- Hunger slows a father and keeps him from courting, but no adult dies.
- Nothing is saved, and every visit begins on the same morning, with five broods already under way.

## The code

It's all in site/src.

| Folder | What's in it |
|-|-|
| rules/ | Oxygen, eggs, memory, the choice of duty, mud and the tide. The state is in whole numbers, and most of the claims are here. |
| life/ | The creatures and how they move. Start with world.stet and father.stet. |
| paint/ | The shaders. Start with picture.stet. There are no images, since each shape is cut out of a quad. |
| page/ | The frame loop, the camera and the controls. |

The page uses Stet's look, icons, dialog, toasts, tooltips, shortcuts and extra/gestures. It leaves out extra/zoomable, which scales markup: the canvas has to be redrawn at each zoom to stay sharp, and a drag has to work the mud tools. It leaves out extra/data_table, since a father's card is a list of facts and not a table.
