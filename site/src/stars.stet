// A row of stars, with the earned ones lit.
import icons { Icon }

pub view Stars(earned: Int, out_of: Int) {
  <span class="stars" role="img" aria-label={earned.with_noun("star", "stars")}>
    for star in 0..out_of {
      <span class.earned={star < earned}><Icon name={icons.star}/></span>
    }
  </span>
}
