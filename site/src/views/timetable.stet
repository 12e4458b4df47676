// The timetable, which has a lane for each plane. Flights are moved along it by dragging.
import ../playback
import ../rules/airports
import ../rules/cities { City, hub }
import ../rules/clock { hour, time_text }
import ../rules/goals
import ../rules/itineraries
import ../rules/plane { Flight, Plane }
import ../rules/scheduling
import ../selection
import ../session
import ./flight_bar { FlightBar }
import ./gates { Gates }
import ./threads { Threads }
import ./timeline { left_of, width_of }

// With Shift held, an arrow key moves a flight by this many minutes.
const long_step = 30

// Until the first goal is in sight, the flight that needs moving draws attention to itself.
live beckoning: Flight? = if session.current.goal() == :meeting
    and not goals.Goal.meeting.is_met(session.forecast) {
  itineraries.near_misses(session.forecast.flights).first()?.onward
} else {
  none
}

pub view Timetable() {
  <section id="timetable" aria-label="Timetable" class.crowded={session.plan.planes.size > 4}>
    <div class="scroller">
      <div class="board">
        <Hours/>
        <div class="lanes">
          <Threads/>
          for plane in session.plan.planes key plane.name { <Lane plane={plane}/> }
        </div>
        <Gates/>
      </div>
    </div>
    <FlightBar/>
  </section>
}

view Hours() {
  <div class="hours" aria-hidden="true">
    for minute in clock.opening..=clock.curfew by hour {
      <div
        class.peak={airports.is_peak(minute)}
        style.left="{left_of(minute)}%"
        style.width="{width_of(hour)}%"
      >
        <span>{(minute / hour).zero_pad(2)}</span>
      </div>
    }
    if session.is_flying {
      <i class="playhead" style.left="{left_of(playback.minute.to_int_clamped())}%"></i>
    }
  </div>
}

view Lane(plane: Plane) {
  <div class="lane" role="group" aria-label={plane.name.title}>
    <p class="name"><b>{plane.name.title}</b>" "<small>{plane.model.title}</small></p>
    <div class="track">
      if plane.stops.is_empty() {
        <p class="idle">"Pick a city on the map to give {plane.name.title} a trip."</p>
      }
      for at, flight in plane.flights() key at { <Block plane={plane} at={at} flight={flight}/> }
    </div>
  </div>
}

view Block(plane: Plane, at: Size, flight: Flight) {
  // The press that began a drag of this flight.
  var grip: PointerEvent? = none

  live aboard = session.forecast.aboard_on(flight)

  fn grab(event: PointerEvent) {
    if event.button != 0 or session.is_dragging { return }
    @grip = event
    selection.pick_flight(plane.name, at)
    session.begin_drag(plane, at)
  }

  fn slide(event: PointerEvent) {
    start = @grip else return
    if event.id != start.id { return }
    minutes = (event.client_x - start.client_x) / start.width * F64(flight.minutes())
    session.drag_by((minutes / F64(clock.step)).round().to_int_clamped() * clock.step)
  }

  fn release(event: PointerEvent, is_dropped: Bool) {
    if @grip?.id != event.id { return }
    @grip = none
    if is_dropped { session.finish_drag() } else { session.cancel_drag() }
  }

  fn nudge(event: KeyEvent) {
    direction = match event.key {
      "ArrowLeft" => -1
      "ArrowRight" => 1
      else => return
    }

    event.prevent_default()
    selection.pick_flight(plane.name, at)
    minutes = direction * (if event.shift { long_step } else { clock.step })
    session.replan_plane(scheduling.moved(plane, at, minutes))
  }

  <button
    class="plain flight"
    class.beckoning={@beckoning == flight}
    aria-label="{plane.name.title}, {flight.from.title} to {flight.to.title}, {time_text(flight.departs)}"
    aria-pressed={selection.pick?.flight == flight}
    style.left="{left_of(flight.departs)}%"
    style.width="{width_of(flight.minutes())}%"
    style.--from={color_end(flight.from, flight.to).hue}
    style.--to={color_end(flight.to, flight.from).hue}
    style.--load="{@aboard * 100 / flight.model.seats}%"
    on.pointerdown={grab(event)}
    on.pointermove={slide(event)}
    on.pointerup={release(event, true)}
    on.pointercancel={release(event, false)}
    on.lostpointercapture={release(event, false)}
    on.click={selection.pick_flight(plane.name, at)}
    on.keydown={nudge(event)}
  >
    if flight.to == hub { "{flight.from.code}›" } else { "›{flight.to.code}" }
  </button>
}

// Nearly every flight touches the hub, so it's the other city's color that tells them apart.
fn color_end(city: City, other: City) -> City {
  if city == hub { other } else { city }
}
