// Patterns that several files' tests share.
import ./pattern { Pattern }

pub const red_wool = Pattern { fabric: :wool, motif: :stripes, ground: :red, trim: :white }
pub const blue_cotton = Pattern { fabric: :cotton, motif: :dots, ground: :blue, trim: :yellow }
pub const pink_nylon = Pattern { fabric: :nylon, motif: :hearts, ground: :pink, trim: :black }
