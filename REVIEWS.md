# Reviews

## 2027-01-09, at ddbcfe5
I ran the built page in Chromium with a mouse, keys and emulated fingers, and took pictures on the software GPU. I tried:
- sweeps of fresh, frozen, white-hot, mended and 53%-flawed slabs, and seven ways to end one, both running and waiting for the room;
- strokes in all four headings, 600 random presses, and then the whole lesson;
- 14 of the world's minutes of flame against the room, to 1.5 billion units on each line;
- six rows in twelve windows from 320 to 1366 wide, and a double click on a row's "Remove".

The books always balanced, no row was wrong or lost that I could see, nothing scrolled sideways, and nothing panicked. I found two bugs.

### Bugs
**1. "Room heat" makes a warm slab flush with heat as it cools.**
- Input: open the page at 1000 by 560. Set the coil to 40 for a second and -40 for a second, eight times. Press "Coil off", and wait about 20 seconds. The mean heat is 2,582, and the slab shows its domains' own colors. Press "Room heat", and watch at 60 frames a second.
- Right answer: no new glow, since the room is taking heat from every cell. README.md says that the glow shows what's warmer than most of the slab, what's very hot, and what has just warmed. Cooling makes the slab none of those.
- What it did: nearly the whole slab turned red, its green domains turned brown, and its walls lit up yellow. It looks as if the button had heated it, in just the case that the ticket asked for. Six swings, to 2,308, show it too. Here is the mean color of 40 points in the big purple domain, from x = 200 to 407 and y = 210 to 216 on the canvas:

  | Since the press | Mean heat | Red, green, blue |
  |-|-|-|
  | before | 2,582 | 90, 47, 130 |
  | 0.25 s | 2,294 | 151, 56, 99 |
  | 0.5 s | 2,023 | 130, 52, 111 |
  | 1 s | 1,722 | 92, 47, 129 |

  In a test's tab, draw for ten seconds before the press (2 frames a second will do), or the swings' own glow is still in the picture.

**2. A finger that slides off "Room heat" still presses it, if another finger is on the slab.** This one is minor.
- Input: on a touch screen of 1024 by 768, pick the flame and hold one finger on the slab. Put a second on "Room heat", slide it 200 pixels up, onto the bench, and lift it there.
- Right answer: nothing happens. Sliding off a button takes the press back, as it does here with one finger, and as page/room.tests says it should.
- What it did: the button lit, and the room worked for five seconds. It took 9,498,042 units, which was most of what the flame had put in.

### For the owner to decide
- **A thawing slab looks red hot.** Ice a lodestone all over, and press "Room heat". It's bright orange from about 1 to 2.5 seconds after, at a mean heat of 1,346 to 1,500, and has its colors back at 4 seconds. README.md allows this, but a class may take it for the flame's heat. Should the room's heat glow?
- **While one finger holds a tool, a second finger's tap on "Measure", "Ice" or "Pure iron" does nothing,** and the flame burns on. "Room heat" does hear that tap. README.md says that "Measure" lets go of any held tool. Should the other buttons hear it too?
- **"Room heat" during a sweep throws the sweep away,** which is up to 35 seconds at "Slow", while "Measure" waits for the room. README.md gives both rules, and says that you haven't settled them.
