# Socks in the Tumbler

A game on a canvas. Toss odd socks into a turning dryer, and pair them up in mid-air before its
timer runs out. Wool drops early, cotton later, and nylon rides the wall nearly to the top. Partners
that meet in the air escape through the vent, and odd socks clump. There are eight loads, with three
stars each, and your best results are kept in the browser.

It's written in Stet, whose pages are experimental. It has only been tried in Chromium.

    stet run --watch      # serves the page, and prints its address
    stet test             # the page's tests need Chromium
    stet test --scripts   # also measures pictures of the page, which needs Python 3.11
    stet prove

## Playing

| To | Mouse or finger | Keyboard |
|-|-|-|
| Aim | Point, and the arc follows | ↑ ↓ for the angle, ← → for the strength |
| Toss | Click, or lift your finger | Space |
| Pick another sock | Click it in the basket | A, D |
| Take back a clump or a miss, which costs 3 seconds | Fish out | F |
| Pause, mute, read the instructions | The buttons on the dryer | P, M, ? |

Hit a falling sock with its partner for a *catch*. Or land the two side by side, and let the drum
lift and drop them together for a *tumble*, which is worth less.

## The rules, and how they're checked

These are proved:

- **A sock leaves only with one whose pattern matches, and only if they touch while both are
  airborne.** Partners that do so always leave, and neither tossing nor fishing sends a sock out
  (`Tumbler.tick`, `toss` and `fish_out`). Working out from their shapes whether socks touch, or are
  airborne, is only tested. A sock is airborne once its whole clump has been clear of the drum for a
  twelfth of a second.
- **Every sock is in exactly one clump, possibly by itself.** Outside the drum it's always by itself
  (`Laundry` and `Laundry.clumps`). Socks that meet in the air and don't leave end up in one clump
  (`tangle_the_rest`).
- **Every sock that's dealt has exactly one partner,** and is never left behind by it (`Load.deal`
  and `Laundry`). That a load has as many pairs as the board says is only tested.
- A load is never won with a sock left over (`Game`).
- Adding a result to the records never lowers a best, or changes another load's (`Records.add`).
  Saving them is only tested.

The rest is only tested: how socks move and where each fabric drops, aiming, the score and the
timer, that a scripted player can earn every star, the controls, and what the page shows. The tests
read back a few places on the canvas, and the rest of the picture was checked by eye. The sounds are
played in the tests, but nobody has listened to them.

## The room

These rules are only tested:

- The dryer stands in a laundromat, with a dark wall and a floor. The room fills the page at every
  window size, however far it's scrolled, with no white patch.
- The page looks the same in light and dark mode.
- Against what's really behind it, including its own glow, each word has a contrast of at least 4.5
  to 1. The title, the clothesline and a disabled button have at least 3 to 1.

The scripts in test/ measure pictures of the built site, since a page test can read only a canvas's
pixels. They find the words themselves, but a new screen needs a case in test/every_word.py. Words
that are painted on the canvas were only checked by eye.

## The code

It's all in site/src, and the room is in site/style.css.

| Part | Files |
|-|-|
| The rules | pattern, laundry, meetings, tumbler, loads, tally, game, records |
| Motion | vector, drum, cloth, cling, aim |
| The page's state | session, aiming, keyboard, sound |
| Views | app, porthole, panel, basket, clothesline, portrait, board, notices, help, advice |
| Painting | flourishes, and art/ |

The page uses Stet's look, icons, dialog, tooltips and shortcuts. Space and the arrows don't go
through shortcuts, since the game has to know when they're held. The notices on the door aren't
dialogs, which would block the basket and the board. Points aren't toasts, since they belong at the
place in the drum where they were won.
