// What a sock is made of and how it looks. Two socks match when their patterns are equal.

// `girth` is half a sock's width, and `drag` is how quickly the air slows it, per second.
pub table Fabric | grams: u8 | girth: F64 | drag: F64 {
  wool           | 60        | 18.0       | 0.5
  cotton         | 32        | 15.0       | 1.0
  nylon          | 10        | 12.0       | 1.7
}

pub type Motif = stripes | dots | diamonds | zigzags | hearts

pub table Dye | color: Literal {
  red         | "#e03a3e"
  orange      | "#ff8c2e"
  blue        | "#3b7de8"
  green       | "#1f9e62"
  purple      | "#9a55d6"
  black       | "#3d3850"
  yellow      | "#ffd23f"
  pink        | "#ffadcb"
  white       | "#fff8ea"
}

// Two dyes that stand out against each ground.
pub table trims_for(ground: Dye) -> (Dye, Dye) {
  :red or :blue or :green => (:white, :yellow)
  :purple                 => (:yellow, :pink)
  :orange                 => (:white, :black)
  :yellow                 => (:black, :blue)
  :pink                   => (:black, :purple)
  :white                  => (:red, :blue)
  :black                  => (:yellow, :pink)
}

pub data Pattern { fabric: Fabric, motif: Motif, ground: Dye, trim: Dye }

pub fn Pattern.description(self) -> Text {
  "{@ground.name} {@fabric.name} with {@trim.name} {@motif.name}"
}

expect Pattern { fabric: :wool, motif: :dots, ground: :red, trim: :white }.description()
  == "red wool with white dots"
