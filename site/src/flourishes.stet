// The short animations that follow a match, a clump or fishing out. They never affect the game.
import ./game { Game }
import ./pattern { Pattern }
import ./scoring { Highlight }
import ./vector { Vector }

const lifetime_seconds = 1.2

// A sock that has left the game, as it last looked. Its spine is measured from the flourish.
pub data Ghost { pattern: Pattern, spine: List<Vector> }

pub type Kind = escape | tangle | dryer_tangle | fishing

// `progress` runs from 0 to 1.
pub data Flourish {
  kind: Kind,
  caption: Text,
  position: Vector,
  ghosts: List<Ghost> = [],
  progress: F64 = 0.0,
}

pub fn for_highlight(highlight: Highlight, played: Game) -> Flourish {
  position = highlight.position
  if highlight.feat == :clumped {
    return Flourish { kind: :tangle, caption: "Clump!", position }
  }

  if highlight.feat == :dryer_clumped {
    return Flourish { kind: :dryer_tangle, caption: "Dryer's clump", position }
  }

  cheer = if highlight.feat == :caught { "Catch!" } else { "Tumble!" }
  ghosts = ghosts_of(highlight.socks, position, played)
  Flourish { kind: :escape, caption: "{cheer} +{highlight.points}", position, ghosts }
}

pub fn for_fishing(socks: [Int], played: Game) -> Flourish {
  require not socks.is_empty()

  position = played.tumbler.cloths[socks[0]].center()
  ghosts = ghosts_of(socks, position, played)
  Flourish { kind: :fishing, caption: "−{game.fishing_seconds} s", position, ghosts }
}

fn ghosts_of(socks: [Int], origin: Vector, played: Game) -> List<Ghost> {
  socks.map(id => Ghost {
    pattern: played.pattern(id),
    spine: played.tumbler.cloths[id].spine().map(point => point - origin),
  })
}

pub fn age(edit flourishes: List<Flourish>, seconds: F64) {
  for edit flourish in flourishes { flourish.progress += seconds / lifetime_seconds }
  flourishes.retain(flourish => flourish.progress < 1.0)
}
