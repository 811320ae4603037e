// The board on the wall that lists the loads and the night shift, and the player's best on each.
import ./job { Job, jobs }
import ./session
import ./stars { Stars }

pub view Board() {
  <nav aria-label="Loads">
    <h2>"Today's loads"</h2>
    for at, job in jobs key at { <Entry job={job}/> }
  </nav>
}

view Entry(job: Job) {
  live best = session.bests.best(job)

  <button class="plain" aria-current={session.current.job == job} on.click={session.deal(job)}>
    <span>
      <b>{job.title()}</b>
      <small>
        if job is :load(load) { "{load.pairs} pairs" } else { "Endless socks" }
        if @best.score > 0 { " · best {@best.score.with_commas()}" }
      </small>
    </span>
    <Stars earned={@best.stars} out_of={job.most_stars()}/>
  </button>
}
