// Scripted players, which several files' tests share.
import ./aim { Aim }
import ./cloth { Bead, ticks_per_second }
import ./game { Game }
import ./job { Job }
import ./laundry { partner }
import ./scoring { Highlight }
import ./tally { Feat }

// This keeps a nylon sock in the air for two and a half seconds.
pub const high_lob = Aim { angle: 70.0, strength: 0.7 }

pub const drop_straight_down = Aim { angle: -80.0, strength: 0.2 }

// A player notices a sock this long after it leaves the drum. Looking at just one tick of its fall
// gives one toss for each drop.
const ticks_to_notice = 4

// Socks drop from about the axle or above it. One that's further below it than this has bounced.
const lowest_drop = 20.0

// A toss gets to where it's aimed in six tenths of a second (see aim.stet).
const ticks_to_lead = ticks_per_second * 6 / 10

pub fn started(job: Job, seed: Int) -> Game {
  var played = Game(job, seed)
  played.start()
  played
}

pub fn run(edit played: Game, seconds: Int) {
  for _ in 0..seconds * ticks_per_second { _ = played.tick() }
}

// A test that takes these as parameters is given random play.
pub type Move = toss(angle: i8, strength: u8) | next_sock | fish_out

pub fn make_move(edit played: Game, move: Move) {
  match move {
    :toss(angle, strength) => _ = played.toss(Aim.nearest(F64(angle), F64(strength) / 255.0))
    :next_sock => played.pick_along(1)
    :fish_out => _ = played.fish_out()
  }
}

// A sock that has just dropped, and whose partner is in the basket.
fn falling_sock(played: Game) -> Int? {
  laundry = played.tumbler.laundry
  laundry.ids_in(:drum).first_where(id => {
    sock = played.tumbler.cloths[id]
    laundry.is_in(partner(id), :basket)
      and sock.ticks_aloft == ticks_to_notice
      and sock.center().y < lowest_drop
  })
}

// Twice a second, this finds a sock at the bottom of the drum.
fn lying_sock(played: Game) -> Int? {
  if played.tumbler.drum.ticks_turning % (ticks_per_second / 2) != 0 { return none }
  played.tumbler.laundry.ids_in(:drum)
    .first_where(id => played.tumbler.cloths[id].center().y > 200.0)
}

// Aims where a falling sock is about to be, or where any other is now.
fn toss_at_sock(edit played: Game, target: Int, id: Int) -> Bool {
  sock = played.tumbler.cloths[target]
  var guess = Bead { position: sock.center(), velocity: sock.velocity() }
  if sock.ticks_aloft > 0 {
    for _ in 0..ticks_to_lead { guess.fly(sock.fabric) }
  }

  played.pick(id)
  played.toss(Aim.through(guess.position, played.pattern(id).fabric))
}

// Plays on until a toss has this outcome, with no pair or clump of the player's before it. Each
// toss is tried on a copy first. Returns how many ticks will pass before the one with the meeting.
pub fn toss_for(edit played: Game, feat: Feat) -> Int {
  while not played.is_over() {
    if (if feat == :tumbled { lying_sock(played) } else { falling_sock(played) }) is some(target) {
      wanted = played.basket().filter(id => (id == partner(target)) == (feat != :player_clumped))
      var trial = copy played
      if wanted.first() is some(id) and toss_at_sock(edit trial, target, id) {
        if ticks_until(trial, feat) is some(ticks) {
          played = trial
          return ticks
        }
      }
    }

    _ = played.tick()
  }

  panic("the game ended first")
}

// This stops with the meeting due in the next tick.
pub fn line_up(edit played: Game, feat: Feat) {
  ticks = toss_for(edit played, feat)
  for _ in 0..ticks { _ = played.tick() }
}

fn ticks_until(take trial: Game, feat: Feat) -> Int? {
  for ticks in 0..(if feat == :tumbled { 8 } else { 1 }) * ticks_per_second {
    feats = trial.tick().map(highlight => highlight.feat).filter(it => it != :dryer_clumped)
    if feats == [feat] { return ticks }
    if not feats.is_empty() { return none }
  }

  none
}

pub fn make(edit played: Game, feat: Feat) -> Highlight {
  line_up(edit played, feat)
  played.tick().first_where(highlight => highlight.feat == feat) else panic("it was lined up")
}

pub fn make_catches(edit played: Game, catches: Int) {
  for _ in 0..catches { _ = make(edit played, :caught) }
}

// Fishes out each miss or clump at once, and otherwise tosses at each sock that drops.
pub fn take_careful_turn(edit played: Game) {
  if not played.can_toss() or not played.tumbler.worst_snag().is_empty() {
    _ = played.fish_out()
  } else if falling_sock(played) is some(id) {
    _ = toss_at_sock(edit played, id, partner(id))
  } else if played.tumbler.laundry.ids_in(:drum).is_empty() {
    _ = played.toss(Aim { angle: -15.0, strength: 0.5 })
  }
}

pub fn play_out_carefully(edit played: Game) {
  while not played.is_over() {
    take_careful_turn(edit played)
    _ = played.tick()
  }
}

// Runs the game until socks meet, with the careful player's help or with nobody tossing.
pub fn next_meeting(edit played: Game, is_playing: Bool = false) -> Highlight {
  while not played.is_over() {
    if is_playing { take_careful_turn(edit played) }
    if played.tick().first() is some(highlight) { return highlight }
  }

  panic("the game ended before any socks met")
}

// Tosses at each sock that drops, and fishes only when no sock in the basket is of any use.
pub fn aim_at_falling_socks(edit played: Game) {
  if not played.can_toss() and not played.can_fish() { return }
  laundry = played.tumbler.laundry
  if falling_sock(played) is some(id) {
    _ = toss_at_sock(edit played, id, partner(id))
  } else if not played.basket().any(id => laundry.is_in(partner(id), :drum)) {
    if played.can_toss() { _ = played.toss(Aim {}) } else { _ = played.fish_out() }
  }
}

// Presses Space four times a second, and fishes when the basket is empty.
pub fn press_space_blindly(edit played: Game, how: Aim) {
  if played.tumbler.drum.ticks_turning % (ticks_per_second / 4) != 0 { return }
  if played.basket().is_empty() { _ = played.fish_out() } else { _ = played.toss(how) }
}
