// The board on the wall that lists the loads, and the player's best on each.
import icons { Icon }
import ./loads { Load }
import ./session
import ./tally { Goal }

pub view Board() {
  <nav aria-label="Loads">
    <h2>"Today's loads"</h2>
    for load in Load.all { <Entry load={load}/> }
  </nav>
}

view Entry(load: Load) {
  live best = session.bests.best(load)

  <button class="plain" aria-current={session.current.load == load} on.click={session.deal(load)}>
    <span>
      <b>{load.title}</b>
      <small>
        "{load.pairs} pairs"
        if @best.score > 0 { " · best {@best.score.with_commas()}" }
      </small>
    </span>
    <span class="stars" role="img" aria-label={@best.stars.with_noun("star", "stars")}>
      for star in 0..Goal.all.size {
        <span class.earned={star < @best.stars}><Icon name={icons.star}/></span>
      }
    </span>
  </button>
}
