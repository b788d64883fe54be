# Reviews

## 2027-01-09, at ddbcfe5
I ran the built page in Chromium with a mouse, keys and emulated fingers, and took pictures on the software GPU. I tried:
- sweeps of fresh, frozen, white-hot, mended and 53%-flawed slabs, and seven ways to end one, both running and waiting for the room;
- strokes in all four headings, 600 random presses, and then the whole lesson;
- 14 of the world's minutes of flame against the room, to 1.5 billion units on each line;
- six rows in twelve windows from 320 to 1366 wide, and a double click on a row's "Remove".

The books always balanced, no row was wrong or lost that I could see, nothing scrolled sideways, and nothing panicked. I found two bugs.

### Bugs
**1. "Room heat" makes a warm slab flush with heat as it cools.**
- Input: open the page at 1000 by 560. Set the coil to 40 for a second and -40 for a second, eight times. Press "Coil off", and wait about 20 seconds. The mean heat is 2,582, and the slab shows its domains' own colors. Press "Room heat", and watch at 60 frames a second.
- Right answer: no new glow, since the room is taking heat from every cell. README.md says that the glow shows what's warmer than most of the slab, what's very hot, and what has just warmed. Cooling makes the slab none of those.
- What it did: nearly the whole slab turned red, its green domains turned brown, and its walls lit up yellow. It looks as if the button had heated it, in just the case that the ticket asked for. Six swings, to 2,308, show it too. Here is the mean color of 40 points in the big purple domain, from x = 200 to 407 and y = 210 to 216 on the canvas:

  | Since the press | Mean heat | Red, green, blue |
  |-|-|-|
  | before | 2,582 | 90, 47, 130 |
  | 0.25 s | 2,294 | 151, 56, 99 |
  | 0.5 s | 2,023 | 130, 52, 111 |
  | 1 s | 1,722 | 92, 47, 129 |

  In a test's tab, draw for ten seconds before the press (2 frames a second will do), or the swings' own glow is still in the picture.

**2. A finger that slides off "Room heat" still presses it, if another finger is on the slab.** This one is minor.
- Input: on a touch screen of 1024 by 768, pick the flame and hold one finger on the slab. Put a second on "Room heat", slide it 200 pixels up, onto the bench, and lift it there.
- Right answer: nothing happens. Sliding off a button takes the press back, as it does here with one finger, and as page/room.tests says it should.
- What it did: the button lit, and the room worked for five seconds. It took 9,498,042 units, which was most of what the flame had put in.

### For the owner to decide
- **A thawing slab looks red hot.** Ice a lodestone all over, and press "Room heat". It's bright orange from about 1 to 2.5 seconds after, at a mean heat of 1,346 to 1,500, and has its colors back at 4 seconds. README.md allows this, but a class may take it for the flame's heat. Should the room's heat glow?
- **While one finger holds a tool, a second finger's tap on "Measure", "Ice" or "Pure iron" does nothing,** and the flame burns on. "Room heat" does hear that tap. README.md says that "Measure" lets go of any held tool. Should the other buttons hear it too?
- **"Room heat" during a sweep throws the sweep away,** which is up to 35 seconds at "Slow", while "Measure" waits for the room. README.md gives both rules, and says that you haven't settled them.

## 2027-01-09, at bcd5af8
A second look, at what the review above left. Its bugs are still open, and I didn't try them again. I ran the built page in Chromium in real time, and the world's own code without the page where I needed many slabs. I tried:
- the owner's ranges on the cupboard's first 60 slabs: each specimen at "Slow", and the ticket's case 4 after three different waits. All were in range;
- "Room heat" at 255 moments through the lesson, which always ended at a mean heat of 1,500;
- 156 sweeps of iced and flamed slabs, and what the captions say of such slabs;
- destroying the GPU's device and crashing its process during a sweep, which still gave its row;
- leaving and coming back by "Back", a reload, number keys with the focus in six places, and a processor six times slower;
- scrolling by finger on phones and a tablet, and high-contrast colors.

Nothing panicked. I found three bugs, none in the physics or the books. Fingers and high contrast were emulated, and the GPU was the software one.

### Bugs
**1. On a phone, a scroll that begins on the coil's slider throws the sweep away, and leaves the coil on.**
- Input: on a touch screen of 390 by 844, scroll down 300 pixels and tap "Measure". The slab is now mostly off the top. After 20 seconds, scroll back to watch it: put a finger on the slider's track, which is just above the button, 15% of the way along, and drag straight down 250 pixels.
- Right answer: the page scrolls and the sweep goes on, as it does if the finger lands 100 pixels higher. The person didn't mean to set the coil, and never moved sideways.
- What it did: the page scrolled, and said "The sweep was stopped, and nothing was kept." The coil stayed on at -30. The same swipe stopped the lesson, and left its slab 100% magnetized to the west. A bare slider in Chromium takes such a touch too, but here it costs a measurement and changes the slab.

**2. The caption says that a slab is "too hot to remember much" while it remembers nearly as well as a cool one.**
- Input: open the page and take hard steel. Set the coil to -40 and then 40, for a second and a half each, until the caption changes, which takes 11 swings. Hold 40 for three seconds, press "Coil off", and wait a minute. Then measure at "Slow".
- Right answer: a caption that agrees with the instruments beside it. The owner has called words that the slab doesn't bear out a fault, since a class would learn something false.
- What it did: it showed that caption all through the wait, and again beside the new row. Six other slabs of steel gave remanences of 80 to 85% when they were that hot. Only the coercive field had fallen much.

  | The same steel | Mean heat | Magnetized, 10 s after "Coil off" | After 60 s | Remanence | Coercive field |
  |-|-|-|-|-|-|
  | without the swings | 1,547 | 83% | 83% | 89% | 23.0 |
  | "too hot to remember much" | 2,775 | 81% | 74% | 84% | 12.0 |

**3. With high-contrast colors, no row shows its loop's color.** This one is minor.
- Input: turn on forced colors, as Windows' contrast themes do, and finish two sweeps or more.
- Right answer: each row shows the color of its loop, as README.md says. Nothing else ties a loop to its row.
- What it did: the six loops kept their six colors, and all six rows' swatches were black.

### For the owner to decide
- **A row can say "didn't reverse" of a slab that plainly did.** Ice a lodestone all over, to a mean heat of about 700, and measure at "Slow". One loop went from 95% east to 48% west and back to 58% east, and its row said "didn't reverse". A cold slab lags, so it passes zero just after the coil has turned at -40, and the rule counts only a crossing on the way down. Of 20 such slabs, 18 got those words, and 8 of them had gone more than 30% west, one as far as 81%. That follows your rule. Should such a row use other words, or give its remanence?
- **On a phone or an upright tablet, "Show me" plays out of sight.** At 768 by 1024 and at 390 by 844, the button is so far down that none of the slab shows when it's pressed, and the page stays where it is. On the tablet the captions are off the screen too. Scrolling back stops the lesson if a swipe begins on the slab, and "Show me" then starts it over. Should the button bring the slab into view?
