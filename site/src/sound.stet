// The game's sounds, which are all short runs of synthesized notes.
import browser
import storage

pub type Cue = coin | toss | pair(streak: Int) | clump | fish | new_stage | win | buzzer

// Pitches are in semitones from concert A, and each note slides by `bend` as it fades.
type Tune { pitches: List<Int>, bend: Int = 0, seconds: F64 = 0.3, is_harsh: Bool = false }

const seconds_between_notes = 0.08

// A pair's tune rises with the streak, which in a shift would soon take it out of hearing.
const highest_streak_heard = 10

live muted = storage.slot("muted", false)
pub live is_muted = @muted.value

// A browser allows sound only after a click or a key press, so this is made for the first note.
var audio: AudioContext? = none

pub fn toggle_mute() { @muted.set(not @is_muted) }

fn tune_for(cue: Cue) -> Tune {
  match cue {
    :coin => Tune { pitches: [14, 19] }
    :toss => Tune { pitches: [-12], bend: 14, seconds: 0.18 }
    :pair(streak) => Tune {
      pitches: [3, 7, 10].map(pitch => pitch + 2 * min(streak, highest_streak_heard)),
    }
    :clump => Tune { pitches: [-19, -22], bend: -7, is_harsh: true }
    :fish => Tune { pitches: [5], bend: -14 }
    :new_stage => Tune { pitches: [-9, -9, -2, -2, 3, 3, 7, 10], seconds: 0.4 }
    :win => Tune { pitches: [3, 7, 10, 15, 10, 15, 19, 22], seconds: 0.6 }
    :buzzer => Tune { pitches: [-24], seconds: 1.2, is_harsh: true }
  }
}

pub fn play(cue: Cue) {
  if @is_muted { return }
  if @audio is none and window.supports("AudioContext") { @audio = AudioContext() }
  context = @audio else return
  tune = tune_for(cue)
  for i, pitch in tune.pitches {
    play_note(context, tune, pitch, context.current_time + F64(i) * seconds_between_notes)
  }
}

fn play_note(context: AudioContext, tune: Tune, pitch: Int, start: F64) {
  end = start + tune.seconds
  tone = OscillatorNode(context, type: if tune.is_harsh { :sawtooth } else { :triangle })
  tone.frequency.set_value_at_time(hertz(pitch), start)
  tone.frequency.exponential_ramp_to_value_at_time(hertz(pitch + tune.bend), end)
  volume = GainNode(context)
  volume.gain.set_value_at_time(if tune.is_harsh { 0.08 } else { 0.15 }, start)
  volume.gain.exponential_ramp_to_value_at_time(0.001, end)
  tone.connect(volume)
  volume.connect(context.destination)
  tone.start(start)
  tone.stop(end)
}

fn hertz(pitch: Int) -> F64 { 440.0 * (F64(pitch) / 12.0).exp2() }

expect hertz(-12) == 220.0
expect tune_for(:pair(60)).pitches.all(pitch => hertz(pitch) < 3000.0)
