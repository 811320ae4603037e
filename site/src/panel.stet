// The dryer's control panel.
import icons { Icon }
import ./dials
import ./help
import ./session
import ./sound

const hurry_seconds = 10

pub view Panel() {
  live seconds = session.current.seconds_left()
  live degrees = dials.current.degrees()
  live percent = dials.current.percent()

  <header class.shift={session.current.job == :shift}>
    <dl>
      <div class="readout" class.hurry={@seconds <= hurry_seconds}>
        <dt>"Time"</dt>
        <dd id="time">"{@seconds / 60}:{(@seconds % 60).zero_pad(2)}"</dd>
      </div>
      <div class="readout">
        <dt>"Score"</dt>
        <dd id="score">{session.current.score().with_commas()}</dd>
      </div>
      <Dial name="Angle" reading="{@degrees}°" turn={@degrees - 90}/>
      <Dial name="Strength" reading="{@percent}%" turn={@percent * 3 - 165}/>
    </dl>
    <div class="switches">
      <Switch
        label={if session.is_paused { "Resume" } else { "Pause" }}
        icon={if session.is_paused { icons.play } else { icons.pause }}
        disabled={session.current.phase != :running}
        on.click={session.toggle_pause()}
      />
      <Switch
        label={if sound.is_muted { "Unmute" } else { "Mute" }}
        icon={if sound.is_muted { icons.volume_x } else { icons.volume_2 }}
        on.click={session.toggle_mute()}
      />
      <Switch label="How to play" icon={icons.circle_question_mark} on.click={help.open()}/>
    </div>
  </header>
}

// `turn` is in degrees, clockwise from straight up.
view Dial(name: Str, reading: Str, turn: Int) {
  <div class="dial">
    <dt>{name}</dt>
    <dd><span class="knob" style.rotate="{turn}deg"></span>{reading}</dd>
  </div>
}

view Switch(label: Str, icon: icons.Drawing, ...button) {
  <button class="icon" aria-label={label} data-tip={label} ...><Icon name={icon}/></button>
}
