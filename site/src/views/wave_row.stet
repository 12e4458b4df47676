// The timetable's row of waves, where they're added, picked and moved.
import icons { Icon }
import widgets/menus
import widgets/toasts
import ../rules/airline { wave_gap }
import ../rules/clock { Wave, hour, time_text }
import ../rules/plane { wave_minutes }
import ../selection
import ../session
import ./handle { Handle }
import ./timeline { first_minute, left_of, minutes_shown, width_of }

pub view WaveRow() {
  fn add_under(event: PointerEvent) {
    if not event.target_is_self { return }
    minute = F64(first_minute) + event.x / event.width * F64(minutes_shown)
    add((minute / F64(clock.step)).round().to_int_clamped() * clock.step)
  }

  <div class="waves" role="group" aria-label="Waves" tabindex="-1">
    <div class="adder">
      <menus.Popover class="small" aria-label="Add a wave" popup_label="New wave">
        view label() { <Icon name={icons.plus}/>"Wave" }
        <NewWave/>
      </menus.Popover>
    </div>
    <div class="markers" role="presentation" on.click={add_under(event)}>
      if session.plan_with_drag.waves.is_empty() {
        <p class="muted">"Add a wave, where planes land and leave together."</p>
      }
      for at, wave in session.plan_with_drag.waves key at { <Marker at={at} wave={wave}/> }
    </div>
  </div>
}

view NewWave() {
  var hours = 11
  var minutes = 0

  <form on.submit={if add(@hours * hour + @minutes) { menus.close_popover() }}>
    <label>
      "Hour"
      <select value={edit @hours}>
        for number in clock.opening / hour..=clock.curfew / hour {
          <option value={number}>{number.zero_pad(2)}</option>
        }
      </select>
    </label>
    <label>
      "Minute"
      <select value={edit @minutes}>
        for number in 0..hour by clock.step { <option value={number}>{number.zero_pad(2)}</option> }
      </select>
    </label>
    <button class="primary">"Add"</button>
  </form>
}

// A marker is centered on its wave's time, but is cut short where the next one begins.
view Marker(at: Size, wave: Wave) {
  live room = session.plan_with_drag.waves.get(at + 1).map(next => next - wave) else hour

  <Handle
    piece={:wave(at)}
    start={wave - wave_minutes}
    minutes={min(@room, 2 * wave_minutes)}
    id="wave-{at}"
    class="plain wave"
    aria-label="Wave at {time_text(wave)}"
  >
    "{time_text(wave)[..3]}"<wbr/>"{time_text(wave)[3..]}"
  </Handle>
}

// Each wave's half hour at the hub, as a band behind the lanes.
pub view WaveBands() {
  <span class="bands" aria-hidden="true">
    for at, wave in session.plan_with_drag.waves key at {
      <i
        class.picked={selection.piece == :wave(at)}
        style.left="{left_of(wave - wave_minutes)}%"
        style.width="{width_of(wave_minutes)}%"
      ></i>
    }
  </span>
}

// Returns false, and says why, if the wave is refused.
fn add(minute: Int) -> ignorable Bool {
  wave = Wave.of(minute) else {
    toasts.show("A wave is between {time_text(clock.opening)} and {time_text(clock.curfew)}.")
    return false
  }

  wanted = session.plan_without_drag.with_wave(wave) else {
    toasts.show("A wave at {time_text(wave)} would be less than {wave_gap} minutes from another.")
    return false
  }

  if not session.replan(wanted) { return false }
  at = wanted.waves.count(other => other < wave)
  selection.pick_piece(:wave(at))

  // A phone shows only some of the day.
  Window.scroll_into_view("wave-{at}")
  true
}
