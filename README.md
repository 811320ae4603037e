# Socks in the Tumbler

This is a game for the browser. You toss odd socks into a turning dryer, and pair them up in mid-air
before its timer runs out. There are eight *loads*, each with a fixed set of socks, and a *night
shift* in which the socks keep coming.

## Running it

The game is written in Stet, whose pages are experimental, and has only been tried in Chromium.

    stet run --watch      # serves the page, and prints its address
    stet test             # runs the tests, which need Chromium
    stet test --scripts   # also measures the page's pictures and sound, which needs Python 3.11
    stet prove            # proves the claims

## Your first catch

1. Open the page, and keep the pointer off the drum, since pointing at it changes the aim.
2. Press Enter to start the first load, Warm-up. You're holding a nylon sock, and the timer counts
   down from 1:15.
3. Tap ↑ five times, which raises the angle from 40° to 45°.
4. Press Space while the timer reads 1:12. The other nylon sock is just falling from the top.

The two socks meet and leave through the vent, and your score is 200.

## The rules of play

### Controls

| To | Mouse or finger | Keyboard |
|-|-|-|
| Aim | Point, and the arc follows | ↑ ↓ for the angle, ← → for the strength |
| Toss | Click, or lift your finger | Space |
| Pick another sock | Click it in the basket | A, D |
| Fish out a clump or a miss | Fish out | F |
| Pause, mute, read the instructions | The buttons on the dryer | P, M, ? |

You can aim and pick during a pause. Choosing a load drops the current game at once. A double click
or tap on a notice's button never tosses a sock.

Only the arrows, A and D keep acting while they're held. A press on an arrow that's shorter than a
fifth of a second moves its dial by exactly one, at any frame rate, unless the dial is at its end.
After that, the dial runs at 70 degrees or 50 percent a second until you let go. Each arrow counts
its own time.

While one finger aims, another's tap on any button does just what it does alone, once, and doesn't
toss or change the aim. A swipe, which is a move of over 15 pixels, presses nothing.

### Socks

Every sock in play has exactly one partner in play, with the same pattern. The drum carries socks up
until they slip off, and a heavier sock is never set to slip higher than a lighter one. Wool is set
to slip no higher than the axle, nylon within 20 degrees of the top, and cotton in between.

A sock that you toss is *in flight* until it lands, sticks or is caught, and is *airborne* all that
time. At the start, or after touching the drum, a sock is airborne only once its whole clump has
been clear of the drum for a twelfth of a second. Airborne socks glow.

Partners leave together if they touch while both are airborne, and that's the only way out. Odd
socks that touch in the air join one *clump*, and stay stuck for as long as both are in the drum.

Fishing puts the biggest clump back in the basket, or else one sock of a pair that's in the drum. It
costs 3 seconds, and never ends a game.

### Points and stars

A pair is a *catch* if one of its socks was in flight. That's worth 200 points, and 50 more for each
earlier catch in your *streak*. Any other pair is a *tumble*, which is worth 100. To make one, land
the partners side by side, and let the drum drop them together.

When socks stick, the clump is yours if it holds a sock that you've tossed in this game, even one
that has since landed. That ends your streak, and costs the star for no clumps. Any other clump is
the dryer's. It acts like any clump, but has its own caption and costs nothing, unless a sock that
you tossed joins it later.

You win a load when no sock is left over. Only a win earns the time bonus, of 5 points for each
spare second, or any stars. There's one star for winning, one for catching half the pairs, and one
for making no clumps.

The browser keeps your best score and your most stars for each load and for the shift. They're saved
when a load is won or a shift runs out, so a game that's dropped saves nothing. A tie isn't a new
best.

### The last toss

A game ends as soon as its timer reaches 0:00, unless a toss is in flight. Then it *waits* until
that flight ends, for up to a second of play.

During the wait, the drum turns and the timer reads 0:00. You can pause, aim and pick, but not toss
or fish. Catches, tumbles and clumps count for points, the streak and stars, and a load whose last
pair leaves is won, with no time bonus. The buzzer, the closing notice and the saving of bests come
only when the game has ended.

### The night shift

A shift can't be won, and ends when its time runs out. It starts with 60 seconds and four paddles.
Each tenth pair begins the next stage, and the drum speeds up in even steps, from Warm-up's speed to
that of Lost & found.

| Stage | 1 | 2 | 3 | 4 | 5 | 6 |
|-|-|-|-|-|-|-|
| Pairs in play | 3 | 4 | 5 | 6 | 7 | 8 |
| Seconds that a catch adds | 5 | 4 | 3 | 2 | 1 | 0 |

When a pair leaves, a new one arrives at once, and one more if a stage begins. It differs from every
other pair in play in its main color or its motif. One sock goes to the end of the basket, and the
other comes in against the lower part of the wall, wherever there's most room.

A catch adds its seconds in full, even on the timer's last *tick*, which is a 120th of a second, or
during a wait. If it adds any, play goes on, and there can be another wait later. A tumble adds
none, and if it begins a stage in the same tick as a catch, the catch belongs to the stage that's
ending.

Each time that socks stick in a clump of yours, you lose 2 seconds, so a sock that sticks to two
separate ones costs 4, even if it hits both at once. That can empty the timer, and so end the shift
or begin a wait. During a wait a clump costs no time, even in the same tick as a catch, and its
caption shows none.

No shift lasts more than 210 seconds of play, waits included. This comes before the other rules, so
a toss that's in flight then gets no more time, and any time that's left is dropped. Only a shift
that has had a wait can have any left.

Points, the streak, fishing and pausing work as in a load, but there's no time bonus. The
clothesline shows the latest nine pairs. Once the shift is over, it earns a star at 10, 25 and 40
pairs.

### The advice

A line of advice suggests what to try next. It suggests a toss unless the basket is empty. During
play, it suggests fishing if there's a clump or an empty basket, unless 0:03 or less is showing. A
pause, or an ordinary toss in flight, holds neither back. It suggests neither once the game is over,
or during a wait, when it says that the last toss is still in the air.

### The room

These rules hold at any browser font size from 16 to 24 pixels.

- The dryer stands in a laundromat, with a dark wall and a floor. The room fills the page at every
  window size, however far it's scrolled, with no white patch. It's the same in light and dark mode.
- Each word has a contrast of at least 4.5 to 1 against what's really behind it, including its own
  glow. The title, the clothesline and a disabled button have at least 3 to 1.
- No word on the canvas is cut off by its edge. A caption's contrast is taken at full strength,
  against its outline.
- The game fits any window of at least 320 by 568, or at least 667 by 375. During play, the timer,
  the score, the pair count, the drum, every sock in the basket, Fish out and the dryer's three
  buttons are wholly on the screen together, however full the basket is. So are a shift's stage and
  next catch, with a score of up to six figures. The title, advice, clothesline and board may shrink
  or move below.
- In those windows, the instructions' "Got it" is always wholly in view, and every word can be
  scrolled to. At 16 pixels, in a window of at least 1366 by 700, there's nothing to scroll.
- The instructions, the advice and the board grow with the font size. Other words grow as far as the
  window has room for, and in the smallest they stay at their usual size.
- The drum and Fish out keep their place and size from the start of a game to its end.
- The drum's canvas is at least 250 pixels wide. Each sock's button is at least 32 pixels each way,
  and lookalikes can be told apart.
- Dealing, starting or resuming a game scrolls the page back to it.

## What is proved

These hold for every load, shift, deal and order of play. The proofs are about calls that return, so
they don't rule out a panic.

- **Socks leave and stick just as the rules say.** No sock is left behind by its partner, and none
  comes back. Every sock is in exactly one clump, possibly by itself, and outside the drum it's
  always by itself. Only a meeting in the air joins two clumps. No two socks in the drum come apart,
  except that the start lays them out afresh. A tossed sock is airborne all through its flight, and
  no other is airborne too soon.
- **Nothing moves that shouldn't.** A toss moves only the sock in hand, and fishing only the socks
  that the rules have it return. A new pair changes no other sock's clump or motion, or which sock
  is picked. Its sock in the drum is by itself and not airborne, and neither counts as tossed.
- **The drum is stocked and set as it should be.** A load has as many pairs as the board says. A
  shift has its stage's pairs and speed, has no lookalikes, and is never won. The paddles never jump
  when the speed changes. Each sock moves as its own fabric, which is set to slip where the rules
  say.
- **The score is fair.** Each match and each new clump is noticed once, and none is made up. The
  clothesline's list has each pair that has left, once. Catches, the streak, the blame for a clump,
  winning and the stars follow the rules, and a player who tosses nothing is never blamed. A
  finished game's score and stars never change.
- **The timer is fair.** It counts down in step with play, and stops at 0:00 or on a win. Fishing
  costs a fixed time, and never the last of it. The rules hold for when a wait begins and ends, for
  tossing and fishing during one, for a shift's seconds, and for its limit.
- **A result raises just its own bests,** and no best is ever lowered. A score is a new best exactly
  when it beats the old one.
- **The advice is chosen by its rules.** While the game runs and no sock is in flight, what it
  suggests is allowed, pauses aside.

## What is only tested

- **What's touching, and what has landed.** The proofs trust the sums that say so, and don't say
  that a sock in mid-air always counts as airborne. So it's only tested that a toss stays in flight
  until it really lands, which catches and the wait both rely on. A referee, in referee.tests,
  judges generated games by the socks' positions.
- **Motion.** This covers aiming, where each fabric really drops, where a new sock lies, each
  stage's speed, and that a scripted player can earn every star.
- **A shift's variety and balance.** Its socks differ from one shift to the next, and the start
  keeps the ones on show. In twenty shifts, a player who aims has to earn three stars at least once,
  and one who presses Space blindly never may.
- **The terms of play.** These are when a toss or fishing is allowed outside a wait, which sock is
  in hand if none is picked, the time that a game starts with, the figures for fishing and for
  points, and how many clumps are counted when several socks stick in one tick.
- **The page.** This covers the controls, pausing, keeping up with the clock, saving and reading the
  bests, the captions, the advice's words, the sounds, and all the rules of the room.

Some things aren't tested either. The tests read back the figures, the clothesline, the stars and a
few places on the canvas, and the rest of the picture was checked by eye. So were lookalikes, of
which the tests check only that each sock has its fabric's name and a picture of at least 25 by 35
pixels. Above a font size of 16, contrast is measured on just one screen. Most waits are reached by
setting the timer, and most full baskets by copying a sock. The sounds are measured, but nobody has
listened to them. No real phone has been tried, so touch is only emulated.

## The code

The program is in site/src, with its tests and each view's styles beside it. The room's styles are
in site/style.css, and the scripts in test/ measure the built page.

| Part | Files |
|-|-|
| The rules | game, timer, job, loads, shift, tumbler, laundry, meetings, pattern, pairs, scoring, tally, records, advice |
| What the claims say | rules, time_rules |
| Motion | vector, drum, cloth, cling, aim, arrival |
| The page's state | session, sound |
| The controls | dials, arrows, keyboard, fingers, double_clicks |
| Views | app, porthole, panel, basket, clothesline, portrait, board, stars, notices, help |
| Painting | flourishes, and art/ |
| Helpers for tests | scripted_players, page_steps, samples |

The scripts find the page's words themselves, but a new screen needs a case in test/every_word.py,
and a new caption needs one in test/painted_words.py.

The page uses Stet's look, icons, dialog, tooltips and shortcuts. Space and the arrows don't go
through shortcuts, since the game has to know when they're held. The notices on the door aren't
dialogs, which would block the basket and the board. Points aren't toasts, since they belong at the
place in the drum where they were won.
