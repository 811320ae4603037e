# Socks in the Tumbler

A game on a canvas. Toss odd socks into a turning dryer, and pair them up in mid-air before its
timer runs out. Wool drops early, cotton later, and nylon rides the wall nearly to the top. Partners
that meet in the air escape through the vent, and odd socks clump. There are eight loads, and a
night shift in which the socks keep coming. Each has three stars, and your best results are kept in
the browser.

It's written in Stet, whose pages are experimental. It has only been tried in Chromium.

    stet run --watch      # serves the page, and prints its address
    stet test             # the page's tests need Chromium
    stet test --scripts   # also measures the page's pictures and sound, which needs Python 3.11
    stet prove

## Playing

| To | Mouse or finger | Keyboard |
|-|-|-|
| Aim | Point, and the arc follows | ↑ ↓ for the angle, ← → for the strength |
| Toss | Click, or lift your finger | Space |
| Pick another sock | Click it in the basket | A, D |
| Take back a clump or a miss, which costs 3 seconds | Fish out | F |
| Pause, mute, read the instructions | The buttons on the dryer | P, M, ? |

Hit a falling sock with its partner for a *catch*. Or land the two side by side, and let the drum
lift and drop them together for a *tumble*, which is worth less.

- When socks stick, it counts against you only if the clump that they make holds a sock that you've
  tossed in this game, whether or not it has since landed. That ends the streak and costs the star
  for no clumps. Any other clump is the dryer's. It acts like any clump, but has its own caption and
  costs neither, unless a sock that you tossed joins it later.
- A sock that leaves the drum is airborne only after a twelfth of a second, since shorter skips are
  common. It glows once it can cling.
- Choosing a load drops the game at once, since games are short.
- Aiming and picking go on during a pause.
- A press on an arrow that's shorter than a fifth of a second moves its dial by exactly one, at any
  frame rate, unless the dial is at its end. After that the dial runs until you let go, at 70 degrees
  or 50 percent a second. Each arrow counts its own time.
- Only the arrows, A and D keep acting while they're held.
- The advice never suggests a toss when the basket is empty, or fishing when 0:03 or less is showing.
  A pause, or an ordinary toss in flight, doesn't hold either suggestion back.
- While one finger aims, another's tap on any button does just what it does alone, once. It doesn't
  toss or change the aim. A swipe, which is a move of over 15 pixels, presses nothing.
- A double click or tap on a notice's button never tosses a sock.

### The last toss

If the timer reaches 0:00 while a tossed sock is in flight, the game waits up to a second for that
sock to land, stick or be caught. With none in flight, it ends at once.

- During the wait the drum turns, and the timer reads 0:00. You can pause, aim and pick, but not
  toss or fish. Catches, tumbles and clumps count for points, the streak and stars.
- The advice suggests neither, and says that the last toss is still in the air.
- A load whose last pair leaves during the wait is won, with no time bonus.
- In a shift, a catch during the wait adds its stage's seconds in full. If there are any, play goes
  on, and there can be another wait later. There's a wait too if it's a clump that empties the timer
  while your toss is still in flight.
- A clump during the wait costs no time, even in the same tick as the catch, so its caption shows
  none.
- The buzzer, the closing notice and the saving of bests come when the game has ended.
- **A shift still ends after 210 seconds of play, waits included.** That cuts short any wait, and
  drops any time that's left. Only a nearly perfect shift, or one with many waits, gets that far.

### The night shift

A shift can't be won, and ends when its time runs out. It starts with 60 seconds and four paddles.
Each tenth pair begins the next stage, and the drum speeds up in even steps, from Warm-up's speed to
that of Lost & found.

| Stage | 1 | 2 | 3 | 4 | 5 | 6 |
|-|-|-|-|-|-|-|
| Pairs in play | 3 | 4 | 5 | 6 | 7 | 8 |
| Seconds that a catch adds | 5 | 4 | 3 | 2 | 1 | 0 |

- When a pair leaves, a new one arrives at once, and one more if a stage begins. It differs from
  every other pair in play in its main color or its motif. One sock goes to the end of the basket.
  The other comes in against the lower part of the wall, wherever there's most room.
- A catch adds its seconds even on the timer's last tick, and a tumble adds none. If a tumble begins
  a stage in the same tick as a catch, the catch belongs to the stage that's ending.
- Each time that socks stick in a clump that counts against you, you lose 2 seconds, which may end
  the shift. A sock that sticks to two separate ones costs 4, even if it hits both at once.
- Points, the streak, fishing and pausing work as in a load, but there's no time bonus.
- The clothesline has the latest nine pairs.
- There's a star at 10, 25 and 40 pairs. The best score and the most stars are saved when the shift
  ends, so a shift that's dropped saves nothing. A tie isn't a new best.

## The rules, and how they're checked

These are proved for every load, shift, deal and order of play. Most of the claims are in game.stet
and rules.stet. A *tick* is one step of the game, a 120th of a second. A tossed sock is *in flight*
until it lands, sticks or is caught.

- **A sock leaves only with one whose pattern matches, and only if they touch while both are
  airborne.** Partners that do so always leave. Tossing, fishing, picking and starting never send a
  sock out, and nothing brings one back.
- **Every sock is in exactly one clump, possibly by itself.** Outside the drum it's always by
  itself. Odd socks that meet in the air end up in one clump, and nothing else joins two clumps.
  Socks stay stuck for as long as both are in the drum, except that the start lays the load out
  afresh.
- **Every sock in play has exactly one partner in play,** and is never left behind by it. A load has
  as many pairs as the board says.
- **A shift always has just its stage's number of pairs in play,** and is never won. Any two of them
  differ in their main color or their motif.
- **A game with no tossed sock in flight ends as soon as its timer reaches 0:00.** With one, it
  waits until that flight ends or a second is up.
- **No wait lasts more than a second of play, and nothing is tossed or fished out during one.**
- **No shift lasts more than 210 seconds of play,** waits included. This comes before the other
  rules: at 210 seconds a toss in flight gets no more time, even in a shift that has had no wait.
  A shift that has had one can also lose time that's still on its timer.
- A new pair has one sock in the drum, by itself and not airborne, and one in the basket. Neither
  counts as tossed. Its arrival changes no other sock's clump or motion (`shift.restock`), or which
  sock is picked. The drum has its stage's speed, and the paddles never jump when that changes.
- A tossed sock is airborne from the moment that it leaves the hand until its flight ends. At the
  start, and after touching the drum, a sock is airborne only once its whole clump has been clear
  for a twelfth of a second.
- A toss moves only the sock in hand. Fishing moves only the socks that it returns, which are the
  biggest clump, or else one of a pair that's in the drum. Every other sock keeps its clump and its
  motion.
- The game notices each match and each new clump once, and never makes one up (`Tumbler.tick`).
- The clothesline's list has each pair that has left, once, so the pair count is right. A load is
  won exactly when no sock is left over.
- Each pair that leaves is scored once, during a wait too. It's a catch exactly when one of the two
  was in flight. A load's stars and the time bonus are only given for a win. A shift has its stars
  for 10, 25 and 40 pairs once it's over.
- The streak ends, and the star for no clumps is lost, just when socks stick in a clump that holds
  one which was tossed in this game. A game starts with none tossed, and a player who tosses nothing
  is never blamed.
- The timer counts down in step with play, and stops at 0:00 or on a win. Fishing costs a fixed
  time, and never ends a game. A finished game's score and stars never change.
- In a shift, a catch adds its stage's seconds, even on the last tick or during a wait. Each clump
  that's counted against you takes two, except during a wait. A tumble adds no time, and the dryer's
  clumps cost none.
- A load that's won, or a shift that runs out, raises its own bests to its score and stars. No other
  best changes, and none is ever lowered. A score is a new best exactly when it beats the old one
  (`Records.add_game`).
- The advice that's chosen never suggests a toss with an empty basket, fishing at 0:03 or less, or
  either during a wait, which has a line of its own. While the game runs and no sock is in flight,
  what it suggests is allowed, pauses aside. During play with a clump in the drum, it suggests each
  of the two unless those rules forbid it (`advice_for`). That each line's words fit its meaning is
  only tested.
- A sock moves as its own fabric. A heavier sock is never set to slip off higher than a lighter one.
  Wool is set to slip no higher than the axle, nylon within 20 degrees of the top, and cotton in
  between (`slip_degrees`).

The proofs are about calls that return, so they don't rule out a panic. They stop at these, which
are only tested:

- **What's touching, and what has landed.** The proofs trust the sums that say whether a sock
  touches the drum or another sock. Nor do they say that a sock in mid-air always counts as
  airborne. So it's only tested that a toss stays in flight until it really lands, which catches and
  the last toss's wait both rely on. referee.tests judges generated games by the socks' positions,
  for meetings that are false and ones that are missed.
- **Motion:** how socks move and where each fabric really drops, aiming, and that a scripted player
  can earn every star. Also that a new sock lies against the wall, and the speed of each stage.
- **A shift's variety and balance:** that its socks differ from one shift to the next, and that the
  start keeps the ones on show. In twenty shifts, a player who aims has to earn three stars at least
  once, and one who presses Space blindly never may.
- **The terms of play:** when a toss or fishing is allowed outside a wait, which sock is in hand if
  none is picked, the time that a game starts with, that fishing costs three seconds, the points for
  a catch, a tumble or a spare second, which caption a clump gets, and how many clumps are counted
  when several socks stick in one tick.
- **The page:** the controls, pausing, that ticks keep up with the clock, saving the records and
  reading them back, and what's shown. The tests read back the figures, the clothesline, the stars
  and a few places on the canvas. The rest of the picture was checked by eye. test/sound.py records
  a win and a new stage, and checks that they're audible and don't clip, and that muting works, but
  nobody has listened to them. test/night_shift.py plays whole shifts, by aiming at what's painted.
  test/last_toss.py plays games into a wait, and checks that the buzzer, the notice and the saving
  hold off, and that a pause holds up the wait. The waits in game.tests are reached by setting the
  timer. aiming.tests compares drawn presses of the arrows with a model, at 2 to 60 frames a second,
  and fingers.tests compares a second finger's taps with the same taps alone.

## The room

These rules hold at any browser font size from 16 to 24 pixels, and are only tested:

- The dryer stands in a laundromat, with a dark wall and a floor. The room fills the page at every
  window size, however far it's scrolled, with no white patch.
- The page looks the same in light and dark mode.
- Against what's really behind it, including its own glow, each word has a contrast of at least 4.5
  to 1. The title, the clothesline and a disabled button have at least 3 to 1.
- No word that's painted on the canvas is cut off by its edge. Each has a contrast of at least 4.5
  to 1 too, which for a caption is at full strength and against its outline.
- During play, the timer, the score, the pair count, the drum, every sock in the basket, Fish out and
  the dryer's three buttons are wholly on the screen together, however full the basket is. So are a
  shift's stage and next catch, with a score of up to six figures. That holds in any window of at
  least 320 by 568, or at least 667 by 375. The title, advice, clothesline and board may shrink or
  move below.
- In those windows, the instructions' "Got it" is always wholly in view, and every word can be
  scrolled to. At 16 pixels, in a window of at least 1366 by 700, there's nothing to scroll.
- The instructions, the advice and the board grow with the font size. Other words grow as far as the
  window has room for, and in the smallest they stay at their usual size.
- The drum and Fish out keep their place and size from the start of a game to its end.
- The drum's canvas is at least 250 pixels wide. Each sock's button is at least 32 pixels each way,
  and lookalikes can be told apart.
- Dealing, starting or resuming a game scrolls the page back to it.

The scripts in test/ measure pictures of the built site, since a page test can read only a canvas's
pixels. They find the words themselves, but a new screen needs a case in test/every_word.py, and a
new caption needs one in test/painted_words.py, which measures each word as it's painted.

test/whole_game.py tries each load in many windows, with copies of a sock to fill the basket.
test/whole_shift.py does that for a shift, with stand-ins for its widest figures too, and plays one
through every stage in the two smallest. test/large_text.py tries the fullest baskets at each larger
font size, and measures one screen's contrast at 24 pixels. test/instructions.py scrolls through the
instructions at each size, and the other scripts use 16. For lookalikes, they check only that each
sock has its fabric's name and a picture of at least 25 by 35 pixels. The rest was checked by eye. No
real phone has been tried, so a second finger is only tested by emulation.

## The code

It's all in site/src, and the room is in site/style.css.

| Part | Files |
|-|-|
| The rules | pattern, laundry, meetings, tumbler, loads, shift, job, pairs, tally, scoring, game, records |
| What the claims say | rules |
| Motion | vector, drum, cloth, cling, aim, arrival |
| The page's state | session, aiming, steering, keyboard, fingers, sound |
| Views | app, porthole, panel, basket, clothesline, portrait, board, stars, notices, help, advice |
| Painting | flourishes, and art/ |

The page uses Stet's look, icons, dialog, tooltips and shortcuts. Space and the arrows don't go
through shortcuts, since the game has to know when they're held. The notices on the door aren't
dialogs, which would block the basket and the board. Points aren't toasts, since they belong at the
place in the drum where they were won.
