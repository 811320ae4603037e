// Scripted players, which several files' tests share.
import ./aim { Aim }
import ./cloth { Bead, ticks_per_second }
import ./game { Game }
import ./laundry { partner }
import ./scoring { Highlight }
import ./tally { Feat }

// This keeps a nylon sock in the air for two and a half seconds.
pub const high_lob = Aim { angle: 70.0, strength: 0.7 }

pub fn started_shift(seed: Int) -> Game {
  var played = Game(:shift, seed)
  played.start()
  played
}

// A sock that has just dropped, and whose partner is in the basket.
fn falling_sock(played: Game) -> Int? {
  laundry = played.tumbler.laundry
  laundry.ids_in(:drum).first_where(id => {
    sock = played.tumbler.cloths[id]
    laundry.is_in(partner(id), :basket) and sock.ticks_aloft == 4 and sock.center().y < 20.0
  })
}

// Twice a second, this finds a sock at the bottom of the drum.
fn lying_sock(played: Game) -> Int? {
  if played.tumbler.drum.ticks_turning % (ticks_per_second / 2) != 0 { return none }
  played.tumbler.laundry.ids_in(:drum)
    .first_where(id => played.tumbler.cloths[id].center().y > 200.0)
}

// Aims where a falling sock is about to be, or where any other is now.
fn toss_at_sock(edit played: Game, target: Int, id: Int) -> Bool {
  sock = played.tumbler.cloths[target]
  var guess = Bead { position: sock.center(), velocity: sock.velocity() }
  if sock.ticks_aloft > 0 {
    for _ in 0..72 { guess.fly(sock.fabric) }
  }

  played.pick(id)
  played.toss(Aim.through(guess.position, played.pattern(id).fabric))
}

// Plays on until a toss has this outcome, with no pair or clump of the player's before it. Each
// toss is tried on a copy first. Returns how many ticks will pass before the one with the meeting.
pub fn toss_for(edit played: Game, feat: Feat) -> Int {
  while not played.is_over() {
    if (if feat == :tumbled { lying_sock(played) } else { falling_sock(played) }) is some(target) {
      wanted = played.basket().filter(id => (id == partner(target)) == (feat != :player_clumped))
      var trial = copy played
      if wanted.first() is some(id) and toss_at_sock(edit trial, target, id) {
        if ticks_until(trial, feat) is some(ticks) {
          played = trial
          return ticks
        }
      }
    }

    _ = played.tick()
  }

  panic("the game ended first")
}

// This stops with the meeting due in the next tick.
pub fn line_up(edit played: Game, feat: Feat) {
  ticks = toss_for(edit played, feat)
  for _ in 0..ticks { _ = played.tick() }
}

fn ticks_until(take trial: Game, feat: Feat) -> Int? {
  for ticks in 0..(if feat == :tumbled { 8 } else { 1 }) * ticks_per_second {
    feats = trial.tick().map(highlight => highlight.feat).filter(it => it != :dryer_clumped)
    if feats == [feat] { return ticks }
    if not feats.is_empty() { return none }
  }

  none
}

pub fn make(edit played: Game, feat: Feat) -> Highlight {
  line_up(edit played, feat)
  played.tick().first_where(highlight => highlight.feat == feat) else panic("it was lined up")
}

// Tosses at each sock that drops, and fishes when no sock in the basket is of any use.
pub fn aim_at_falling_socks(edit played: Game) {
  if not played.can_toss() and not played.can_fish() { return }
  laundry = played.tumbler.laundry
  if falling_sock(played) is some(id) {
    _ = toss_at_sock(edit played, id, partner(id))
  } else if not played.basket().any(id => laundry.is_in(partner(id), :drum)) {
    if played.can_toss() { _ = played.toss(Aim {}) } else { _ = played.fish_out() }
  }
}

// Presses Space four times a second, and fishes when the basket is empty.
pub fn press_space_blindly(edit played: Game, how: Aim) {
  if played.tumbler.drum.ticks_turning % (ticks_per_second / 4) != 0 { return }
  if played.basket().is_empty() { _ = played.fish_out() } else { _ = played.toss(how) }
}
