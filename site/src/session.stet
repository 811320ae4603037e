// The game that's on the screen, and everything that the player can do to it.
import storage
import ./aim { Aim }
import ./cloth { tick_seconds }
import ./flourishes { Flourish }
import ./game { Game }
import ./job { Job }
import ./records { Records }
import ./scoring { Highlight }
import ./sound

pub var current = dealt(:load(:warm_up))
pub var effects = List<Flourish>()
pub var is_paused = false
pub live is_playing = @current.phase == :running and not @is_paused
pub live can_fish = @current.can_fish() and not @is_paused

live saved = storage.slot("records", Records {})
pub live bests = @saved.value

// Whether the last game to finish beat the best score that was saved before it.
pub var is_new_best = false

// Time that has passed, but doesn't yet add up to a tick.
var spare_seconds = 0.0

fn dealt(job: Job) -> Game { Game(job, Random.below(1_000_000_000)) }

// The game moves in ticks of a fixed length, so that it plays the same at any frame rate.
pub fn advance(seconds: F64) {
  if @is_paused { return }
  flourishes.age(edit @effects, seconds)
  was_over = @current.is_over()
  @spare_seconds += seconds
  while @spare_seconds >= tick_seconds {
    @spare_seconds -= tick_seconds
    tick()
  }

  if @current.is_over() and not was_over { finish() }
}

fn tick() {
  (first_new, stage_before) = (@current.tumbler.cloths.size, @current.stage())
  highlights = @current.tick()
  first = highlights.first() else return
  for highlight in highlights { announce(highlight) }
  @effects.append(flourishes.for_arrivals(first_new, @current))
  if @current.stage() is some(stage) and stage != stage_before {
    @effects.push(flourishes.for_stage(stage, first.position))
    sound.play(:new_stage)
  }
}

fn announce(highlight: Highlight) {
  @effects.push(flourishes.for_highlight(highlight, @current))
  sound.play(if highlight.feat.is_clump() { :clump } else { :pair(@current.tally.streak) })
}

fn finish() {
  wind_down()
  sound.play(if @current.phase == :won { :win } else { :buzzer })
  finished = @current
  @is_new_best = finished.has_result() and @saved.change(it => it.add_game(finished))
}

// The result waits for this, so that the last pair is seen to leave, and a late toss doesn't press
// one of its buttons.
pub action wind_down() {
  restart if running

  await sleep(1.2s)
}

pub fn deal(job: Job) {
  @current = dealt(job)
  @effects.clear()
  @is_paused = false
  scroll_to_game()
}

// All that's needed for play is in the page's first screenful. On a phone, the list of loads is a
// long way below that.
fn scroll_to_game() { Window.scroll("html", 0, 0) }

pub fn deal_again() { deal(@current.job) }

pub fn pause() { @is_paused = @current.phase == :running }

pub fn toggle_pause() {
  if not @is_paused { return pause() }
  @is_paused = false
  focus_drum()
  scroll_to_game()
}

task pause_on_leaving {
  loop {
    await Window.wait_for(["blur"])
    pause()
  }
}

pub fn start() {
  @current.start()
  if @current.job == :shift { @effects.append(flourishes.for_arrivals(0, @current)) }
  sound.play(:coin)
  focus_drum()
  scroll_to_game()
}

pub fn toss(how: Aim) {
  if not @is_paused and @current.toss(how) { sound.play(:toss) }
}

pub fn pick(id: Int) {
  @current.pick(id)
  focus_drum()
}

pub fn pick_along(places: Int) { @current.pick_along(places) }

pub fn fish_out() {
  if not @can_fish { return }
  socks = @current.fish_out()
  @effects.push(flourishes.for_fishing(socks, @current))
  sound.play(:fish)
  focus_drum()
}

pub fn toggle_mute() {
  sound.toggle_mute()
  focus_drum()
}

// During play, Space should toss a sock, and not press whichever button was last clicked.
fn focus_drum() {
  if @is_playing { Window.focus("drum") }
}
