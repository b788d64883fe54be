# Inside a Lodestone

A slab of 10,240 tiny magnets, written in Stet and drawn by WebGPU. Each points east, south, west or north, and patches that agree are domains. Stroke the slab, and the walls between them snag on flaws, jump, and leave streaks of heat. The books at the side account for every unit of energy.

    stet run     # serves it at http://127.0.0.1:8080
    stet prove   # proves the rules
    stet test    # runs the tests

## What you can do
- **Stroke it** with the bar magnet. The cells are left pointing the way that you went, and filings on the bench line up as the slab becomes a magnet.
- **Swing the coil,** which puts one field across the whole slab, and watch the plot trace a hysteresis loop.
- **Press "Measure"** to have the coil swung for you, and set one slab's loop and figures beside another's.
- **Sprinkle flaws** or mend them, and add or remove heat with the **flame** and the **ice**. The number keys pick a tool.
- **Press "Room heat"** to bring the whole slab back to 1,500 units a cell, and try it again at the same temperature.
- **Use the keyboard.** Tab to the slab, move the tool with the arrows, and hold Space to press it.
- **Press "Show me"** for an 85-second lesson, which works the same tools and goes in the same books. It first takes a fresh lodestone, the same one every time, so a teacher can rehearse. Unless the whole slab and its caption already show, it scrolls to them, once. Stopping it leaves its slab on the bench.
- **Take a fresh slab** of pure iron, lodestone or hard steel, which opens fresh books. It's a different slab each time. From its first frame it shows only its own domains, walls and heat.

## The rules
A wall costs 100 units for each cell's length of it, or 120 between opposite headings, and nothing beside a flaw. A cell's energy is also lower when it points along the field. The cells of the outermost ring are set fast, and run along the edge.

The owner has settled these:
- The magnet keeps up with a stroke of 156 cells a second, which crosses the slab's length in 0.82 seconds. It falls behind a quicker one and lifts wherever it has got to, since a stroke isn't finished after it's let go.
- The plot traces only east and west, which is the coil's line. The figure under it names whichever heading leads most.
- A slab isn't kept. A reload, a specimen's button or "Show me" discards it, and nothing asks first.
- Heat may cross several cells in a step.
- While one finger holds a tool, only "Room heat" has to hear another's tap.

Scrolling the page from the coil's slider must never change the coil, a sweep or the lesson. So a finger or a pen that lands on the slider does nothing until it shows what it means. A tap sets the coil as it lifts. Once it has moved over 15 pixels, it's dragging the knob if it went sideways, and only scrolling if it went more up or down.

### Room heat
For five of the world's seconds after "Room heat" is pressed, the room trades heat with every cell, flaws and outermost ring included. Each step begins by moving a cell's heat a fortieth of the way to 1,500, rounded up to a whole unit. Then the slab is insulated again. The books' Room line is what the room has given less what it has taken.

It can be pressed at any time, and a second press starts the five seconds again. The button and the caption show that the room is at work, and the tools and the coil go on working. Pressing it stops the lesson, keeping its slab, and ends a new slab's slow motion, as the coil does. Only a fresh slab or "Show me" ends it early.

Nothing but the sweep may touch a slab that's being measured, so the owner has settled that the room and a sweep never overlap, in just this way:
- "Room heat" ends a sweep with no row, as the slider does, even one that's still waiting.
- If "Measure" is pressed while the room is at work, the sweep waits with the coil off, and the page says so. Its hold begins when the five seconds are up.

These must always hold:
- Every unit that the room gives or takes is on its own line of the books, which moves at no other time.
- The room changes only heat, and never takes a cell's heat away from 1,500 or past it.
- The room's trade never makes iron glow, or glow more. Frost just fades, and hot iron only dims.

### Measuring
A sweep holds the coil at 40 for three seconds, takes it by ones down to -40 and back, and turns it off. Each of those 160 settings lasts a fifth of a second at "Slow", or a twentieth at "Quick", in the world's time. A reading ends the hold and each setting. It's the cells that point east less those that point west, as a share of those that can flip, or 0 if none can.

A finished sweep adds a row to the table, and its loop to the plot in the row's color. The table and its explanations appear with the first row, and take their room from the slab.
- **Flaws** are a share of the cells inside the outermost ring, and **mean heat** is over all the cells. Both are as the loop began, after the hold.
- **Remanence** is half of the reading at coil 0 going down less that going up.
- **Coercive field** is half of the upward crossing less the downward one. The downward crossing is the first setting going down at which the reading passes from above zero to zero or below, and the upward one is its mirror. Neither figure is ever below 0. If either crossing is missing, both say "partly reversed" if the loop has one reading above zero and another below, and otherwise "didn't reverse".
- **Work** and **heat gained** are what the books' Magnets and Heat gained over the loop, without the hold or the turning off.
- The coercive field has one decimal. The other figures are whole, with halves rounded up.
- The table keeps six rows, and a seventh pushes out the oldest. A number is never reused. Rows outlast fresh slabs and the lesson, which hides their loops while it runs, but not a reload.

"Stop measuring", pressing a tool on the bench, the slider, "Coil off", "Room heat", a fresh slab and "Show me" each end a sweep at once, with no row, and the page says so. The coil is then off, unless the slider has just set it. Hovering, picking a tool and removing a row don't end it, and its speed can't be changed. "Measure" stops the lesson, keeping its slab, and lets go of any held tool. A hidden tab's sweep waits, as its world does.

These must always hold:
- A row tells of one whole loop on one slab, which nothing but the sweep touched, and never changes afterward.
- Its work is exactly what the books gained, and exactly its loop's area, counted in cells.
- No row says "didn't reverse" if its loop has readings on both sides of zero.
- Measuring changes the slab only by the coil that a person has.

### What's proved, and what's tested
These are **proved** of the slab, in site/src/rules. No other code can change a slab. Its *ledger* is the books' "Energy put in". A *touch* sets its field or its flaws, warms it, cools it, or trades heat with the room.
- A wall and a cell in a field have the energies above.
- Magnetic energy plus heat always equals what the slab began with, plus the whole units that the ledger has for touches. Flipping and trading heat add nothing to the ledger, and no touch turns a cell.
- The books' "Energy found", which is counted cell by cell, has that same total, with heat, walls and field each on its own line.
- A cell flips only if its own store covers the full cost, which is what the flip does to the whole slab's magnetic energy. Its store changes by just that much.
- Two cells that share a side never flip at the same instant. A frame may show several instants.
- A flip changes nothing about a cell but its heading and its heat. Flaws and the outermost ring never turn.
- A trade with the room moves every cell's heat a fortieth of the way to 1,500, rounded up, and never away from it or past it. The ledger's line for the room moves by just what the cells gained, and nothing else changes.
- Heat spreads only by trades between cells that share a side. Each moves an eighth of their difference, rounded up or down, from the warmer to the cooler. So trading leaves no cell hotter than the hottest was, or colder than the coldest. Trades follow one another within a step.

These are **proved** of every step in world.stet, whatever controls it's given. A step is a sixtieth of one of the world's seconds. The compiler checks that only a step touches a slab, that only a new world makes one, and that only the function which takes the lesson's slab starts the lesson.
- Left alone, with the room not at work, the slab keeps its total, wherever a tool hovers and however strong a steady coil is.
- The ledger's lines for flaws, the flame and the ice move only while their own tools are pressed. The flame never takes energy out, and the ice never puts it in.
- The Room line moves only in the 300 steps, or five seconds, from the last press of "Room heat". In each, it moves by just what one trade with the room gives or takes. On a fresh slab it's 0, and the room isn't at work.
- The Magnets line moves only as the coil is changed, while the magnet is pressed, and for up to four steps afterward, as it lifts.
- A stroke begins where the magnet is put down, even if it's still lifting from the last one.
- No flaw comes or goes unless the tool for flaws or for mending is pressed.
- The outermost ring always runs along the edge, and no tool puts a flaw or a field in it.
- Once the magnet has lifted, every cell inside that ring is in the coil's field and no other. The work of changing the coil is then how far its setting falls, times the slab's lead. The lead is how many more of the cells that can flip point east than west.

These are **proved** of measuring, in sweep.stet, hysteresis.stet, results.stet and page/comparison.stet. The compiler checks that only the function which steps a sweep adds a row.
- Each step of a sweep is one ordinary step of the world, with nothing pressed and the coil at the sweep's setting.
- A sweep never starts while the room is at work, and the room gives and takes nothing during one, even in its hold.
- A sweep gives a result only after the hold and all 160 settings, in order and on one slab. Any other step of that slab ends it.
- Its work is exactly its loop's area, counted in cells, and exactly what the books' Magnets gained after the hold. No other line of the ledger moved meanwhile. Its heat gained is what the slab's heat gained.
- A remanence or a coercive field is never below 0, since one that works out negative is given as 0. That they're right, and that a loop has both crossings, is only tested.
- A row's remanence and coercive field say "didn't reverse" just when its loop has no reading above zero, or none below. That the table draws those words is only tested.
- There are at most six rows, each with a number and a color of its own. A new row takes the next number, and pushes out only the oldest of six. Removing one leaves the rest. Adding and removing never change a row, or bring a number back. That the page keeps the same table through fresh slabs and the lesson is only tested.

The proofs stop there. They don't say that the page passes on what the person really did, keeps time with the clock, or shows what the slab really is. They would also hold if no cell ever flipped, or if the tools did nothing. These are **only tested**:
- The page reports a press only while the main button, a finger or Space is down, and never runs two presses together. Whichever presses first has the tool until it lets go. Leaving the window lets go too, as does opening the browser's menu with the mouse. If a mouse's release is lost some other way, its next move lets go.
- A swipe up or down from the slider, or from the controls around it, leaves the page just as one that nobody touched. A tap, a sideways drag, the mouse and the keys set the coil. The fingers are Chromium's emulated ones, and no test uses a pen.
- The coil's slider, "Room heat", a sweep, the lesson and the keys count as the pointer.
- A press of "Room heat" reaches the world once, and only the slab that it was meant for. It works by mouse, finger or keyboard, even while another finger holds a tool. The button, the caption and the books show the room's work, and a hot or frozen slab ends within the owner's ranges.
- The room trades before any flip or trade in its step.
- Magnetic energy counts each wall once, out to the edges, and each pair of neighbors trades once in a step. Both are compared with plain versions on random slabs.
- Each cell feels the field of the magnet and the coil as they are now, and flaws come and go only within reach of the right tool. Generated gestures try every tool on every specimen.
- Cells do flip, walls snag on flaws, and heat spreads evenly. A stroke magnetizes and warms the slab, the flame heats it, and the ice cools it.
- What was done to an earlier slab never shows in the picture of a fresh one. The tests compare it with the same slab on a page that has drawn no other.
- Heat that a slab gains from a stroke, a jumping wall or the flame glows, even while the room is at work.
- The room makes no cell glow more, whatever its heat is and was. The shaders' formulas are tried cell by cell on the CPU, and a warm slab and two iced ones are checked in the picture.
- Ice never makes iron that's at room heat glow. Generated icings try the shaders' formulas on the CPU, and one is checked in the picture.
- Above a mean heat of 2,700, the caption says that the slab is "easier to demagnetize". Each specimen's coercive field is then at least a fifth lower than at room heat, in a quick sweep.
- The lesson shows what each caption says, and plays the same whatever was on the bench before it. The figure under the plot is at least 60% while the slab is "still a magnet", and under 25% when the flame lifts. At the end, and ten seconds later, it's under 40%, three headings or more each have a tenth of the cells that can flip, and the mean heat is within 150 units of room heat.
- The lesson starts with the slab and its caption in sight, in ten windows from 320 to 1280 wide, and moves the page only for that.
- Domains, needles, walls, flaws, filings and tools are drawn where they are, at a sample of places. `slow/plant_faults.py` shows that these tests, the pointer's, the slider's, the sweep's and the room's can fail, by planting 43 faults in turn. It takes about ten minutes, so run it by hand when you change them.
- How long a sweep's settings last, and its flaws, mean heat, remanence and coercive field. They're compared with plain versions, and with the owner's ranges for each specimen.
- What ends a sweep and what doesn't, where that leaves the coil, and what the page says. A sweep that waits for the room keeps the coil off, and starts when the room has finished.
- The table and the plot show each row's own figures, loop and color. Six rows fit a window of 1280 by 720, even if they all say "partly reversed", and nothing scrolls sideways on a phone.
- The figures on the page, the plot, and the fastest stroke.

Any index or sum that the compiler can't prove safe is **checked at run time**, where a failure is a panic and not a wrong figure. The proofs don't rule out such a panic. Nothing checks the picture's decoration, such as its shadows and the pulses on the coils, and the tests draw only on a software GPU.

The glow is like a thermal camera's. It shows what's warmer than most of the slab, but only as far as that's also above room heat, which is 1,500 units a cell. It also shows what's very hot, and what has just been warmed by anything but the room. Frost hides a glow, and the room doesn't uncover it. The magnet's field is simpler than a real one: it points one way, and the arcs around the bar are only a sketch.

## The code
In site/src, rules/ has the physics in whole numbers, starting from slab.stet. world.stet applies the pointer to it, sweep.stet measures it, draw/ has the shaders, and page/ has the controls and instruments. Whatever one frame leaves for the next belongs in draw/maps.stet's `Afterimage`, which is dropped with its slab.

The page uses Stet's look, icons, shortcuts and tooltips, and extra/data_table for the results. The books don't use that, since they're two short lists with nothing to sort. The page leaves out extra/zoomable, since dragging has to move the tools. The layout is fixed, so it has no extra/panes. The coil has the browser's own slider, since widgets/range_slider is for two thumbs.
