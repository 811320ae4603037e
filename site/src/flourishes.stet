// The short animations that follow a match, a clump, fishing out, a new sock or a new stage. They
// never affect the game.
import ./game { Game }
import ./pattern { Pattern }
import ./scoring { Highlight }
import ./shift { Stage }
import ./vector { Vector }

const lifetime_seconds = 1.2

// A sock that has left the game, as it last looked. Its spine is measured from the flourish.
pub data Ghost { pattern: Pattern, spine: List<Vector> }

pub type Kind = escape | player_clump | dryer_clump | fishing | arrival(sock: Int) | new_stage

// `caption` has a text for each of its lines, and `progress` runs from 0 to 1.
pub data Flourish {
  kind: Kind,
  caption: List<Text>,
  position: Vector,
  ghosts: List<Ghost> = [],
  progress: F64 = 0.0,
}

pub fn for_highlight(highlight: Highlight, played: Game) -> Flourish {
  position = highlight.position
  time: List<Text> = if highlight.seconds == 0 { [] } else { [change_in_time(highlight.seconds)] }
  if highlight.feat == :player_clumped {
    return Flourish { kind: :player_clump, caption: ["Clump!"] + time, position }
  }

  if highlight.feat == :dryer_clumped {
    return Flourish { kind: :dryer_clump, caption: ["Dryer's clump"], position }
  }

  cheer = if highlight.feat == :caught { "Catch!" } else { "Tumble!" }
  ghosts = ghosts_of(highlight.socks, position, played)
  Flourish { kind: :escape, caption: ["{cheer} +{highlight.points}"] + time, position, ghosts }
}

fn change_in_time(seconds: Int) -> Text {
  if seconds < 0 { "−{-seconds} s" } else { "+{seconds} s" }
}

// There's one for each sock in the drum, from this one on.
pub fn for_arrivals(first_new: Int, played: Game) -> List<Flourish> {
  played.tumbler.laundry.ids_in(:drum).filter(id => id >= first_new).map(id => {
    Flourish { kind: :arrival(id), caption: [], position: played.tumbler.cloths[id].center() }
  })
}

// This keeps clear of the caption of the pair that began the stage.
pub fn for_stage(stage: Stage, last_pair: Vector) -> Flourish {
  position = Vector(0.0, if last_pair.y > 60.0 { -90.0 } else { 200.0 })
  Flourish { kind: :new_stage, caption: ["Stage {stage.number()}"], position }
}

pub fn for_fishing(socks: [Int], played: Game) -> Flourish {
  require not socks.is_empty()

  position = played.tumbler.cloths[socks[0]].center()
  ghosts = ghosts_of(socks, position, played)
  Flourish { kind: :fishing, caption: [change_in_time(-game.fishing_seconds)], position, ghosts }
}

fn ghosts_of(socks: [Int], origin: Vector, played: Game) -> List<Ghost> {
  socks.map(id => Ghost {
    pattern: played.pattern(id),
    spine: played.tumbler.cloths[id].spine().map(point => point - origin),
  })
}

pub fn age(edit flourishes: List<Flourish>, seconds: F64) {
  for edit flourish in flourishes { flourish.progress += seconds / lifetime_seconds }
  flourishes.retain(flourish => flourish.progress < 1.0)
}
