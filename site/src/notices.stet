// The notice that's stuck to the dryer's door whenever there's no play.
import icons { Icon }
import ./double_clicks
import ./loads { Load }
import ./session
import ./shift
import ./stars { Stars }
import ./tally { Goal }

pub view Notice() {
  <div on.pointerup={double_clicks.note_on_notice(event)}>
    match session.current.phase {
      :ready => <Welcome/>
      :running => if session.is_paused { <Paused/> }
      :won => if not session.wind_down.running { <Receipt/> }
      :timed_out => if not session.wind_down.running {
        if session.current.job is :load(load) { <OutOfTime load={load}/> } else { <EndOfShift/> }
      }
    }
  </div>
}

view Welcome() {
  <article class="low">
    if session.current.job is :load(load) {
      <h2>"Load {load.number()}: {load.title}"</h2>
      <p>{load.tip()}</p>
    } else {
      <h2>{session.current.job.title()}</h2>
      <p>
        "Socks keep coming until time runs out. Catches add seconds, and your clumps cost them. "
        "Every {shift.pairs_per_stage} pairs, it gets harder."
      </p>
    }
    <button class="primary" autofocus on.click={session.start()}>"Start the dryer"</button>
  </article>
}

view Paused() {
  <article>
    <h2>"Paused"</h2>
    <footer>
      <button on.click={session.deal_again()}>"Start over"</button>
      <button class="primary" autofocus on.click={session.toggle_pause()}>"Keep going"</button>
    </footer>
  </article>
}

view Receipt() {
  live met = session.current.goals_met()

  <article>
    <h2>"All paired up!"</h2>
    <ul>
      for goal in Goal.all {
        <li class.met={@met.has(goal)}>
          <Icon name={icons.star}/>
          <span class="sr-only">
            if @met.has(goal) { "Earned: " } else { "Missed: " }
          </span>
          {goal.wording}
        </li>
      }
    </ul>
    <dl>
      <div><dt>"Pairs"</dt><dd>{session.current.tally.points.with_commas()}</dd></div>
      <div>
        <dt>"{session.current.seconds_left()} s to spare"</dt>
        <dd>{session.current.time_bonus().with_commas()}</dd>
      </div>
      <div><dt>"Total"</dt><dd>{session.current.score().with_commas()}</dd></div>
    </dl>
    <footer>
      <button on.click={session.deal_again()}>"Play again"</button>
      if session.current.job.next() is some(job) {
        <button class="primary" autofocus on.click={session.deal(job)}>
          if job is :load(_) { "Next load" } else { {job.title()} }
        </button>
      }
    </footer>
  </article>
}

view OutOfTime(load: Load) {
  <article>
    <h2>"Out of time"</h2>
    <p>"You made {session.current.paired.size} of {load.pairs} pairs."</p>
    <button class="primary" autofocus on.click={session.deal_again()}>"Try again"</button>
  </article>
}

view EndOfShift() {
  live counts = session.current.tally

  <article>
    <h2>
      if session.is_new_best { "Shift over. New best!" } else { "Shift over" }
    </h2>
    <div class="rating">
      <Stars earned={session.current.stars()} out_of={session.current.job.most_stars()}/>
    </div>
    <dl>
      <div><dt>"Pairs"</dt><dd>"{session.current.paired.size}"</dd></div>
      <div><dt>"Catches"</dt><dd>"{@counts.catches}"</dd></div>
      <div><dt>"Longest streak"</dt><dd>"{@counts.longest_streak}"</dd></div>
      <div><dt>"Score"</dt><dd>{session.current.score().with_commas()}</dd></div>
    </dl>
    <button class="primary" autofocus on.click={session.deal_again()}>"Another shift"</button>
  </article>
}
