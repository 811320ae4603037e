// The pairs that have come out of the vent, and a bare peg for each that's still to come.
import ./portrait { Portrait }
import ./session

pub view Clothesline() {
  live made = session.current.paired
  live total = session.current.job.most_pairs()

  <section>
    <h2>"{@made.size} of {@total} pairs"</h2>
    <ul class="clothesline">
      for peg in 0..@total {
        <li aria-hidden={peg >= @made.size}>
          if @made.get(peg) is some(id) {
            pattern = session.current.pattern(id)
            <div role="img" aria-label={pattern.description()}>
              <Portrait pattern={pattern}/>
              <Portrait pattern={pattern}/>
            </div>
          }
        </li>
      }
    </ul>
  </section>
}
