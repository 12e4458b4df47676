// The clock that runs while a day is being flown.
import widgets/toasts
import ./money { dollars }
import ./rules/clock
import ./rules/plane { Flight, turnaround }
import ./selection
import ./session

// A day is shown from one dawn to the next.
pub const dawn = clock.opening - turnaround
const next_dawn = F64(clock.midnight + dawn)

const minutes_a_second = 65.0
const hurried_pace = 3.0

// Once the last plane is down, time goes by this much faster.
const night_pace = 4.5

// A hidden tab gets no frames, so a gap that's longer than this counts as this.
const longest_frame_ms = 250.0

pub var minute = 0.0
pub var is_paused = false
pub var is_hurried = false

pub fn take_off() {
  if not session.fly_day() { return }
  first = session.replay?.positioning.map(flight => flight.departs).min()
  @minute = F64(first else dawn)
  @is_paused = false
}

pub fn toggle_pause() { @is_paused = not @is_paused }
pub fn toggle_hurry() { @is_hurried = not @is_hurried }

pub fn finish() {
  if not session.is_flying { return }
  session.end_replay()
  selection.open_yesterdays_report()
  if session.current.log.last()?.goal is some(goal) {
    toasts.show("Goal met! The council pays you {dollars(goal.grant)}.", kind: :success)
  }
}

task run_clock {
  run while session.is_flying and not @is_paused

  last_landing = F64(session.plan_with_drag.flights().map(flight => flight.arrives).max() else dawn)
  var last_frame = await Window.next_frame()
  while @minute < next_dawn {
    now = await Window.next_frame()
    seconds = min(now - last_frame, longest_frame_ms) / 1000.0
    last_frame = now
    @minute += seconds * pace(@minute > last_landing + F64(turnaround))
  }

  finish()
}

fn pace(is_night: Bool) -> F64 {
  minutes_a_second * (if is_night { night_pace } else { 1.0 })
    * (if @is_hurried { hurried_pace } else { 1.0 })
}
