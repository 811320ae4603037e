// A row of stars, with the earned ones lit.
import icons { Icon }
import ./tally { Goal }

pub view Stars(earned: Int) {
  <span class="stars" role="img" aria-label={earned.with_noun("star", "stars")}>
    for star in 0..Goal.all.size {
      <span class.earned={star < earned}><Icon name={icons.star}/></span>
    }
  </span>
}
