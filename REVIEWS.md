# Reviews

## 2027-01-09, after "Let the last toss come down"

**No bug was found.**

### For the owner to decide

1. **The best shifts don't get their last toss.** In a shift (seed 1), catch the first 50 pairs with
   no clump of your own and no fishing. Then wait, and lob a sock at 209.9 seconds, with 0:01
   showing. The last toss's ticket gives that sock another second, in "loads and shifts alike". The
   shift ended at 0:00 with the sock in the air, and no wait. When three of those catches were made
   during waits, it ended with a third of a second still on the timer too. README.md says that this
   is deliberate, since the night shift's ticket limits a shift to 210 seconds of play. Should waits
   count toward that limit? It's rare: 40 shifts by the tests' aiming player lasted from 112 to 148
   seconds. This was played on `Game`, without setting the timer, and not on the page.
2. **The advice suggests fishing when it's refused.** In Warm-up, toss the basket's last sock just
   before 0:00. During the wait it says "Nothing left to toss. If you missed, fish a sock back
   out.", while Fish out is disabled. With a clump in the drum, it says to hit it or fish it out. It
   costs the player nothing.

### What was tried

On the built page, in Chromium:

- During a wait: tapping the drum, opening the instructions, leaving the window, starting over and
  choosing another load. The buzzer came once, only at a real end, and a dropped shift saved nothing.
- Double and triple taps on the notices, double clicks on "Got it", keys while the instructions are
  open, and Caps Lock.
- Storage that's refused or full, and saved bests that are cut short or have an unknown load. Play
  went on, a failed save was reported, and unreadable text was kept aside.
- The fullest basket of a shift and three loads, in several hundred random windows up to 3840 by 2400.
- Express on the real clock, which took its 40 seconds.

On `Game`, by tests that aren't committed:

- 108 whole games of aimed and random play, with extra tosses near 0:00, under the referee in
  referee.tests. No meeting was false or missed, no wait lasted over a second or allowed a toss, and
  no sock left the drum's bounds.
- 54 games with no toss near the end, before and after the ticket. Their scores, stars and lengths
  were the same.
- 45 games, watching for a sock that's stuck or carried over the top. Every sock and clump was
  airborne again within 9 seconds.

Not tried: another browser, a real phone, or listening to the sound.

## 2027-01-09, a second look

**One small bug was found.** The two questions above are still open.

### Bug

1. **An ordinary tap on an arrow moves its dial by 5 to 8, and not by one.**
   - *Input:* on the built page and the real clock, start Warm-up, whose dials read 40° and 70%.
     Press ↑ and let go 80 ms later, as a finger does. Do the same with ←.
   - *Right answer:* 41° and 71%. README.md says "A tap on an arrow moves its dial by one."
   - *What it did:* 47° and 75%. Even a press of 20 ms moved a dial by two or three, so a player at
     a real keyboard can't make a fine correction with one tap. Each of these was tried four times:

     | The key is down for | 1 to 3 ms | 30 ms | 50 ms | 80 ms | 100 ms |
     |-|-|-|-|-|-|
     | Degrees, by ↑ or ↓ | 1 | 3 | 5 | 7 | 8 |
     | Percent, by ← or → | 1 | 3 | 3 | 5 | 6 |

### For the owner to decide

1. **With larger text, the game doesn't fit a small window.** Set the browser's font size to 20
   pixels, from 16, and start Lost & found. At 667 by 375, the bottom of the drum, all 14 socks, the
   pair count and Fish out are off the screen. At 320 by 568 the count and Fish out aren't wholly on
   it, nor is Fish out at 375 by 667. README.md promises these windows, and names no font size.
   Windows of 1280 by 600, 1366 by 657 and 1920 by 950 were fine, even at 24 pixels. Should the
   promise cover larger text?
2. **A second finger can't pick a sock.** In Warm-up, with emulated touch, hold one finger on the
   drum to aim, and tap the cotton sock with another. The tap is ignored, so lifting the first finger
   tosses the nylon one. README.md says nothing of two fingers.

### What was tried

On the built page, in Chromium:

- Keys on the real clock: taps of seven lengths, an arrow that's let go during a pause or the
  instructions, and shortcuts with Ctrl, Alt or Meta.
- The mouse: its other buttons, dragging into and out of the drum, and tossing with all text selected.
- Emulated touch: a long press, two fingers, a canceled touch, turning the phone during a toss, and
  double taps on the board.
- Two tabs, one winning a load while the other was in a shift. Both results were kept, and both boards
  showed the load's. Also leaving the page during a game, and coming back.
- The board with every best saved, in eleven windows, and the receipt in high-contrast mode.
- A shift of 115 pairs. Its frames took no longer at 110 pairs than at 30.
- About 9,000 random clicks and keys. After each, the drum, the basket, the pair count and the
  clothesline added up, no best had fallen, and no error was logged.

On `Game`, by tests that aren't committed:

- Pressing Space blindly at 98 fixed aims, for 20 shifts each. The best made 17 pairs, for one star.
- 300 shifts with no toss. Each lasted just 60 seconds, and scored 0.
- An hour on the opening notice of each load and the shift. Each then started as a fresh one does.
- Where lone socks really drop, in 45 games. In each load and in shifts, wool was always below cotton,
  and cotton below nylon.
- 270 games of tossing everything and never fishing, with clumps of up to 11 socks. With an empty
  basket, nothing in flight and time to pay for it, fishing was always allowed.

Not tried: another browser, a real phone or keyboard, a screen reader, or listening to the sound.
