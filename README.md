# Inside a Lodestone

This page shows a physics class how iron becomes a magnet, and where the energy goes. It has a slab of 10,240 cells, each a tiny magnet that points east, south, west or north. A patch of cells that agree is a *domain*. When you stroke the slab, the walls between its domains snag on flaws, jump, and leave streaks of heat. The *books* at the side account for every unit of energy.

## Try it
Run this from the project's top, and open http://127.0.0.1:8080 in a browser that has WebGPU.

    stet run

1. **Look at the books.** The page opens on a lodestone, with 15,600,900 units "At first".
2. **Stroke the slab.** Drag across its middle from left to right, taking a second or two. The cells behind the magnet turn green, which is east, and glow for a moment. The Magnets line rises by 200,000 or so, both totals rise by the same, and the books still say "0 units unaccounted for".
3. **Measure soft iron.** Press "Pure iron" and then "Measure", and wait 35 seconds. A coil pulls the slab east, west and east again, and the plot traces a loop.
4. **Measure hard iron.** Press "Hard steel" and then "Measure", and wait again. The table now has two rows, roughly like these.

| Specimen | Flaws | Mean heat | Remanence | Coercive field | Work | Heat gained |
|-|-|-|-|-|-|-|
| Pure iron | 0% | 1,560 | 97% | 9.0 | 340,000 | 340,000 |
| Hard steel | 23% | 1,550 | 87% | 23.0 | 610,000 | 610,000 |

Both stay magnetized with the coil off, which is their *remanence*. But steel's flaws hold its walls, so it takes a stronger pull to undo that, which is its *coercive field*. Its loop is wider, and more work is left as heat.

You can also swing the coil with its slider, sprinkle or mend flaws, use the flame or the ice, and press "Room heat" to start again at the same temperature. "Show me" plays an 85-second lesson. The number keys pick a tool, and once you tab to the slab, the arrows move it and Space presses it.

## The rules
These three come from SPEC.md, and must always hold.
1. Magnetic energy plus heat changes only by the whole units that the pointer adds or removes. The coil's slider, "Room heat", a sweep, the lesson and the keys count as the pointer.
2. A cell flips only if it can pay the full cost from its own store of heat.
3. Two cells that share a side never flip at the same instant.

### The slab
- The world takes 60 *steps* a second, and waits while its tab is hidden. Times here are the world's. A step may have several instants, and a new slab is in slow motion until it's touched.
- A wall costs 100 units for each cell's length of it, or 120 between opposite headings, and nothing beside a flaw. A cell's energy is lower when it points along the field.
- A flip costs what it does to the whole slab's magnetic energy, and changes only that cell's heading and heat. Flaws never turn. Nor does the outermost ring, which runs along the edge, and takes no flaw or field.
- Heat spreads only by trades between cells that share a side. Each moves an eighth of their difference, rounded up or down, from the warmer to the cooler. Each pair trades once in a step, one after another, so heat may cross several cells.
- Each specimen's button cuts a different slab every time, and opens fresh books. A reload, that button or "Show me" discards the old slab without asking.

### The tools and the books
- Each line of "Energy put in" moves only while its own tool is at work. The Magnets line is also the coil's, and may move for four steps after the magnet is let go, as it lifts. The flame never takes energy out, and the ice never puts it in. Flaws come and go only within reach of their two tools.
- A tool is pressed only while the main button, a finger or Space is down, and whichever presses first has it until it lets go. Two presses are never run together. Leaving the window lets go, as does opening the browser's menu with the mouse. If a mouse's release is lost some other way, its next move lets go. While one finger holds a tool, only "Room heat" has to hear another's tap.
- A stroke begins where the magnet is put down, even if it's still lifting from the last one, and leaves the cells pointing the way that it went. The magnet keeps up with 156 cells a second, which crosses the slab in 0.82 seconds. It falls behind a quicker stroke, and lifts wherever it has got to.
- The coil puts one field across the slab, and the magnet adds its own wherever it is now. The work of changing the coil is how far its setting falls, times the slab's *lead*, which is how many more of the cells that can flip point east than west.
- The plot traces only east and west. The figure under it names whichever heading leads most.
- Scrolling the page from the slider, or the controls around it, must never change the coil, a sweep or the lesson. So a tap by a finger or a pen sets the coil only as it lifts. Once it has moved over 15 pixels, it drags the knob if it went sideways, and only scrolls if it went more up or down.
- Above a mean heat of 2,700, the caption says that the slab is "easier to demagnetize".

### Room heat
- The room works for five seconds from the last press of "Room heat", and then the slab is insulated again. The button and the caption show it, and the tools and the coil go on working. Only a fresh slab or "Show me" ends it early.
- Each of those steps begins by moving every cell's heat a fortieth of the way to 1,500, rounded up. That includes flaws and the outermost ring. The room must never change anything else, or take a cell's heat away from 1,500 or past it.
- The Room line must always be what the room has given less what it has taken.
- It can be pressed at any time, by mouse, finger or keyboard, and a press reaches only the slab that it was meant for, once. It stops the lesson, keeping its slab, and ends slow motion, as the coil does.

### The picture
- The glow is like a thermal camera's. It shows what's warmer than both most of the slab and room heat, what's very hot, and what has just been warmed by anything but the room. Frost hides it.
- The room must never make iron glow, or glow more, even by thawing frost. Ice never makes iron that's at room heat glow.
- From its first frame, a fresh slab shows only its own domains, walls and heat.
- Filings on the bench line up as the slab becomes a magnet.

### Measuring
A *sweep* holds the coil at 40 for three seconds, takes it by ones down to -40 and back, and turns it off. Each of those 160 settings lasts a fifth of a second at "Slow", or a twentieth at "Quick". A reading ends the hold and each setting. It's the slab's lead as a share of the cells that can flip, or 0 if none can.

A finished sweep adds a row to the table, and its loop to the plot in the row's color. The table and its explanations appear with the first row, and take their room from the slab.
- **Flaws** are a share of the cells inside the outermost ring, and **mean heat** is over all the cells. Both are taken as the hold ends.
- **Remanence** is half of the reading at coil 0 going down less that going up.
- **Coercive field** is half of the upward crossing less the downward one. The downward crossing is the first setting going down at which the reading passes from above zero to zero or below, and the upward one is its mirror.
- Neither of those two is ever below 0. If a crossing is missing, both say "partly reversed" if the loop has readings on both sides of zero. Only otherwise may they say "didn't reverse".
- **Work** and **heat gained** are what the books' Magnets and Heat gained over the loop, without the hold or the turning off. The work must always be exactly the loop's area, counted in cells.
- The coercive field has one decimal. The other figures are whole, with halves rounded up.
- The table keeps six rows, and a seventh pushes out the oldest. A row must never change, and its number is never reused. Rows outlast fresh slabs and the lesson, which hides their loops while it runs, but not a reload.

A row must always tell of one whole loop on one slab, which nothing touched but the sweep, and that only by the coil that a person has. So these rules apply.
- "Measure" stops the lesson, keeping its slab, and lets go of any held tool. If the room is at work, the sweep waits for it with the coil off, and the page says so.
- "Stop measuring", pressing a tool on the bench, the slider, "Coil off", "Room heat", a fresh slab and "Show me" each end a sweep at once, even one that's waiting. It leaves no row, and the page says so. The coil is then off, unless the slider has just set it.
- Hovering, picking a tool and removing a row don't end a sweep, and its speed can't be changed.

### The lesson
- It takes the same fresh lodestone and plays the same every time, so a teacher can rehearse. It works the same tools, and goes in the same books. Stopping it leaves its slab on the bench.
- Unless the whole slab and its caption already show, it scrolls to them, once.
- It shows what each caption says. The figure under the plot is at least 60% while the slab is "still a magnet", and under 25% when the flame lifts. At the end, and ten seconds later, it's under 40%, three headings or more each have a tenth of the cells that can flip, and the mean heat is from 1,350 to 1,650.

## Limits
- While one finger holds a tool, a second finger that slides off "Room heat" still presses it.
- With high-contrast colors, the rows' swatches are black, so they don't match their loops.
- The magnet's field is simpler than a real one. It points one way, and the arcs around the bar are only a sketch.

## What's proved
`stet prove` proves these for every input. The compiler also checks that only a step touches a slab, that only a new world makes one, that only a sweep's step adds a row, and that the lesson starts only where its slab is taken.
- **The three rules from SPEC.md hold of the slab.** "Energy found", which is counted cell by cell, always has the same total as "Energy put in", with heat, walls and field each on its own line. No tool turns a cell directly.
- **Walls, fields, flips and the outermost ring are as "The slab" says.** So is each trade of heat, which leaves no cell hotter than the hottest was, or colder than the coldest.
- **Left alone and insulated, the slab keeps its total,** wherever a tool hovers and however strong a steady coil is. Each line of "Energy put in" moves only at the times and in the directions given above, and flaws come and go only while their tools are pressed.
- **A stroke begins where the magnet is put down.** Once the magnet has lifted, every cell inside the ring is in the coil's field alone, and the coil's work is as given above.
- **The room trades by its rule,** only in the 300 steps from its last call, and its line moves by just what the cells gained. A fresh slab starts without it.
- **A sweep takes ordinary steps, with nothing pressed and the room never at work.** It gives a result only after the hold and all 160 settings, in order and on one slab, and any other step ends it. Its work is its loop's area and the Magnets line's gain, no other line moves after the hold, and its heat gained is the slab's.
- **A row's words say "didn't reverse" just when its loop lacks a reading on one side of zero.** Its remanence and coercive field are never below 0, since a negative one is given as 0.
- **There are at most six rows,** each with its own number and color. A new one pushes out only the oldest of six, and adding or removing never changes another row or brings a number back.

An index or a sum that the compiler can't prove safe is checked as the page runs. The proofs don't rule out a panic there.

## What's only tested
The proofs don't say that the page passes on what the person did, keeps time, or shows the slab as it is. They would also hold if no cell ever flipped, or if the tools did nothing. `stet test` tries the rest of the rules, and the example above.
- **Tests show that the physics does something.** Cells flip, walls snag, heat spreads evenly, and each tool works, within its reach and at its pace. That each wall is counted once and each pair trades once is compared with plain versions on random slabs. The room's going first in a step is tested too.
- **The controls, the captions and the figures on the page are only tested,** as is what interrupts what. The fingers are Chromium's emulated ones, and no test uses a pen.
- **A sweep's timing, flaws, mean heat, remanence and coercive field are compared with plain versions.** Tests also show that the page keeps its rows, and draws each one's words and loop. Six rows fit a window of 1280 by 720, and nothing scrolls sideways on a phone.
- **The lesson is played through,** and started after many other deeds, and in ten windows from 320 to 1280 wide.
- **The picture is read at a sample of places,** on a software GPU, and the glow's formulas are tried cell by cell on the CPU. Nothing checks decoration, such as shadows and the pulses on the coils.

At "Slow", the tests expect a fresh slab to have a mean heat from 1,520 to 1,600, a remanence of 80% or more, and the figures below. site/src/sweep.tests also has ranges for quick sweeps, and for mended and hot slabs.

| Specimen | Flaws | Coercive field | Work |
|-|-|-|-|
| Pure iron | 0% | 7.0 to 11.0 | 290,000 to 380,000 |
| Lodestone | 8 to 12% | 14.0 to 19.5 | 480,000 to 600,000 |
| Hard steel | 20 to 25% | 20.0 to 25.0 | 550,000 to 660,000 |

A slab that's said to be "easier to demagnetize" has lost a fifth or more of its coercive field, in a quick sweep. "Room heat" brings a hot or a frozen slab to a mean heat from 1,490 to 1,510.

`slow/plant_faults.py` plants 43 faults in turn, to show that the tests of the picture and the controls can fail. It takes about ten minutes, so run it by hand when you change them.

## The code
It's written in Stet, in site/src.
- rules/ has the physics in whole numbers, starting from slab.stet. world.stet applies the pointer to it, and sweep.stet measures it.
- page/ has the controls and instruments. There bench.stet runs the world, turns.stet decides who has the slab, and caption.stet chooses the caption.
- draw/ has the shaders. Whatever one frame leaves for the next belongs in maps.stet's `Afterimage`, which is dropped with its slab.
- helpers/ has the tests' ways to open the page, work it and read it.

The page uses Stet's look, icons, shortcuts and tooltips, and extra/data_table for the results. The books don't use that, since they're two short lists with nothing to sort. The page leaves out extra/zoomable, since dragging has to move the tools, and extra/panes, since the layout is fixed. The coil has the browser's own slider, since widgets/range_slider is for two thumbs.
