// The instructions.
import widgets/dialog
import widgets/shortcuts
import ./game { fishing_seconds }
import ./keyboard
import ./session
import ./shift
import ./tally { Goal, catch_points, points_per_spare_second, streak_points, tumble_points }

var is_open = false

pub fn open() {
  session.pause()
  @is_open = true
}

pub view Help() {
  if @is_open {
    <dialog.Dialog class="help" aria-label="Instructions" on.close={@is_open = false}>
      <h2 tabindex="-1" autofocus>"Pair every sock before the dryer stops"</h2>
      <div class="columns">
        <Rules/>
        <Controls/>
      </div>
      <footer><button class="primary" on.click={@is_open = false}>"Got it"</button></footer>
    </dialog.Dialog>
  }
}

view Rules() {
  <div class="wide">
    <p>"Socks glow while they're in the air, and that's the only time that they cling."</p>
    <p>
      <b>"Catch. "</b>
      "Hit a falling sock with its partner for {catch_points} points, plus {streak_points} for "
      "each earlier catch since your last clump."
    </p>
    <p>
      <b>"Tumble. "</b>
      "Or land beside the partner, and let the drum drop them together for {tumble_points}."
    </p>
    <p>
      <b>"Clump. "</b>
      "Odd socks stick together, and their weight makes them drop early. A clump counts against you "
      "only if it holds a sock that you've tossed."
    </p>
    <p>
      <b>"Fish out. "</b>
      "Spend {fishing_seconds} seconds to take back the biggest clump, or one of a pair that missed."
    </p>
    <p>
      <b>"Last toss. "</b>
      "A toss that's still in flight at 0:00 gets up to one more second to land, stick or be caught."
    </p>
    <p>
      "In a load, each second to spare is worth {points_per_spare_second} points, and these earn a "
      "star:"
    </p>
    <ul>
      for goal in Goal.all { <li>{goal.wording}</li> }
    </ul>
    <NightShift/>
  </div>
}

view NightShift() {
  (one, two, three) = (shift.star_pairs[0], shift.star_pairs[1], shift.star_pairs[2])

  <p>
    <b>"Night shift. "</b>
    "Socks keep coming until time runs out. A catch adds seconds, and a clump of yours costs "
    "{shift.clump_seconds}. Every {shift.pairs_per_stage} pairs, the drum gets fuller and faster, and "
    "catches add less. There's a star at {one}, {two} and {three} pairs."
  </p>
}

view Controls() {
  <div>
    <p>
      <b>"Mouse or finger. "</b>
      "Point to where the sock should be in about half a second. Click, or lift your finger, to "
      "toss it."
    </p>
    <p><b>"Keyboard. "</b>"↑ and ↓ set the angle, ← and → set the strength, and Space tosses."</p>
    <shortcuts.Sheet commands={keyboard.commands}/>
  </div>
}
