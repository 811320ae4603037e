// Scripted players for the night shift, which several files' tests share.
import ./aim { Aim }
import ./cloth { Bead, ticks_per_second }
import ./game { Game }
import ./laundry { partner }
import ./scoring { Highlight }
import ./tally { Feat }

pub fn started_shift(seed: Int) -> Game {
  var played = Game(:shift, seed)
  played.start()
  played
}

// A sock that has just dropped, and whose partner is in the basket.
fn falling_sock(played: Game) -> Int? {
  load = played.tumbler.laundry
  load.ids_in(:drum).first_where(id => {
    sock = played.tumbler.cloths[id]
    load.is_in(partner(id), :basket) and sock.ticks_aloft == 4 and sock.center().y < 20.0
  })
}

fn toss_into_path(edit played: Game, falling: Int, id: Int) -> Bool {
  target = played.tumbler.cloths[falling]
  var guess = Bead { position: target.center(), velocity: target.velocity() }
  for _ in 0..72 { guess.fly(target.fabric) }
  played.pick(id)
  played.toss(Aim.through(guess.position, played.pattern(id).fabric))
}

// Plays on until a toss at a falling sock has this outcome, with no pair or clump of the player's
// before it. Each toss is tried on a copy first. It stops with the meeting due in the next tick.
pub fn line_up(edit played: Game, feat: Feat) {
  while not played.is_over() {
    if falling_sock(played) is some(falling) {
      wanted = played.basket().filter(id => (id == partner(falling)) == (feat != :clumped))
      var trial = copy played
      if wanted.first() is some(id) and toss_into_path(edit trial, falling, id) {
        if ticks_until(trial, feat) is some(ticks) {
          for _ in 0..ticks { _ = trial.tick() }
          played = trial
          return
        }
      }
    }

    _ = played.tick()
  }

  panic("the shift ended first")
}

fn ticks_until(take trial: Game, feat: Feat) -> Int? {
  for ticks in 0..(if feat == :tumbled { 8 } else { 1 }) * ticks_per_second {
    feats = trial.tick().map(highlight => highlight.feat).filter(it => it != :dryer_clumped)
    if feats == [feat] { return ticks }
    if not feats.is_empty() { return none }
  }

  none
}

pub fn make(edit played: Game, feat: Feat) -> Highlight {
  line_up(edit played, feat)
  played.tick().first_where(highlight => highlight.feat == feat) else panic("it was lined up")
}
