// The pairs that have come out of the vent, and a bare peg for each that's still to come. A shift
// has room for only its latest.
import ./portrait { Portrait }
import ./session
import ./shift { Stage }

const pegs_in_a_shift = 9

pub view Clothesline() {
  live made = session.current.paired
  live pegs = if session.current.job is :load(load) { load.pairs } else { pegs_in_a_shift }
  live oldest = max(@made.size - @pegs, 0)

  <section>
    if session.current.stage() is some(stage) {
      <ShiftFigures stage={stage}/>
    } else {
      <h2 class="count">"{@made.size} of {@pegs} pairs"</h2>
    }
    <ul class="clothesline">
      for peg in @oldest..@oldest + @pegs {
        <li aria-hidden={peg >= @made.size}>
          if @made.get(peg) is some(id) {
            pattern = session.current.pattern(id)
            <div role="img" aria-label={pattern.description()}>
              <Portrait pattern={pattern}/>
              <Portrait pattern={pattern}/>
            </div>
          }
        </li>
      }
    </ul>
  </section>
}

view ShiftFigures(stage: Stage) {
  <div class="count figures">
    <h2>{session.current.paired.size.with_noun("pair", "pairs")}</h2>
    <p id="stage">"Stage {stage.number()}"</p>
    <p id="next-catch">"Next catch {session.current.tally.next_catch_points().with_commas()}"</p>
  </div>
}
