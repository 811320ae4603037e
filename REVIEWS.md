# Reviews

## 2027-01-09, after "Let the last toss come down"

**No bug was found.**

### For the owner to decide

1. **The best shifts don't get their last toss.** In a shift (seed 1), catch the first 50 pairs with
   no clump of your own and no fishing. Then wait, and lob a sock at 209.9 seconds, with 0:01
   showing. The last toss's ticket gives that sock another second, in "loads and shifts alike". The
   shift ended at 0:00 with the sock in the air, and no wait. When three of those catches were made
   during waits, it ended with a third of a second still on the timer too. README.md says that this
   is deliberate, since the night shift's ticket limits a shift to 210 seconds of play. Should waits
   count toward that limit? It's rare: 40 shifts by the tests' aiming player lasted from 112 to 148
   seconds. This was played on `Game`, without setting the timer, and not on the page.
2. **The advice suggests fishing when it's refused.** In Warm-up, toss the basket's last sock just
   before 0:00. During the wait it says "Nothing left to toss. If you missed, fish a sock back
   out.", while Fish out is disabled. With a clump in the drum, it says to hit it or fish it out. It
   costs the player nothing.

### What was tried

On the built page, in Chromium:

- During a wait: tapping the drum, opening the instructions, leaving the window, starting over and
  choosing another load. The buzzer came once, only at a real end, and a dropped shift saved nothing.
- Double and triple taps on the notices, double clicks on "Got it", keys while the instructions are
  open, and Caps Lock.
- Storage that's refused or full, and saved bests that are cut short or have an unknown load. Play
  went on, a failed save was reported, and unreadable text was kept aside.
- The fullest basket of a shift and three loads, in several hundred random windows up to 3840 by 2400.
- Express on the real clock, which took its 40 seconds.

On `Game`, by tests that aren't committed:

- 108 whole games of aimed and random play, with extra tosses near 0:00, under the referee in
  referee.tests. No meeting was false or missed, no wait lasted over a second or allowed a toss, and
  no sock left the drum's bounds.
- 54 games with no toss near the end, before and after the ticket. Their scores, stars and lengths
  were the same.
- 45 games, watching for a sock that's stuck or carried over the top. Every sock and clump was
  airborne again within 9 seconds.

Not tried: another browser, a real phone, or listening to the sound.
