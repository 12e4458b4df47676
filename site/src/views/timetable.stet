// The timetable, which has a lane for each plane. Flights are moved along it by dragging.
import ../playback
import ../rules/airports
import ../rules/cities { City, hub }
import ../rules/clock { Wave, hour, time_text }
import ../rules/goals
import ../rules/itineraries
import ../rules/plane { Flight, Plane }
import ../rules/aircraft { Name }
import ../selection
import ../session
import ./flight_bar { FlightBar }
import ./gates { Gates }
import ./handle { Handle }
import ./threads { Threads }
import ./timeline { left_of, width_of }
import ./wave_row { WaveBands, WaveRow }

// Until the first goal is in sight, the flight that needs moving draws attention to itself.
live beckoning: Flight? = if session.current.goal() == :meeting
    and not goals.Goal.meeting.is_met(session.forecast) {
  itineraries.near_misses(session.forecast.flights).first()?.onward
} else {
  none
}

pub view Timetable() {
  <section
    id="timetable"
    aria-label="Timetable"
    class.crowded={session.plan_with_drag.planes.size > 4}
  >
    <div role="status">
      if not session.stopped_by.is_empty() {
        <p id="stopped">"{listed(session.stopped_by)} can’t take this wave any further."</p>
      }
    </div>
    <div class="scroller">
      <div class="board">
        <Hours/>
        <WaveRow/>
        <div class="lanes">
          <WaveBands/>
          <Threads/>
          for plane in session.plan_with_drag.planes key plane.name { <Lane plane={plane}/> }
        </div>
        <Gates/>
      </div>
    </div>
    <FlightBar/>
  </section>
}

fn listed(names: [Name]) -> Text {
  titles = names.map(name => name.title)
  last = titles.size - 1
  if last == 0 { titles[0] } else { "{titles[..last].join(", ")} and {titles[last]}" }
}

expect listed([:ada]) == "Ada" and listed([:ada, :bea, :dot]) == "Ada, Bea and Dot"

view Hours() {
  <div class="hours" aria-hidden="true">
    for minute in clock.opening..=clock.curfew by hour {
      <div
        class.peak={airports.is_peak(minute)}
        style.left="{left_of(minute)}%"
        style.width="{width_of(hour)}%"
      >
        <span>{(minute / hour).zero_pad(2)}</span>
      </div>
    }
    if session.is_flying {
      <i class="playhead" style.left="{left_of(playback.minute.to_int_clamped())}%"></i>
    }
  </div>
}

view Lane(plane: Plane) {
  <div class="lane" role="group" aria-label={plane.name.title}>
    <p class="name" class.stopping={session.stopped_by.has(plane.name)}>
      <b>{plane.name.title}</b>" "<small>{plane.model.title}</small>
    </p>
    <div class="track">
      if plane.stops.is_empty() {
        <p class="idle">"Pick a city on the map to give {plane.name.title} a trip."</p>
      }
      for at, flight in plane.flights() key at {
        <Block at={at} flight={flight} wave={plane.stops[at].wave}/>
      }
    </div>
  </div>
}

view Block(at: Size, flight: Flight, wave: Wave?) {
  live aboard = session.forecast.aboard_on(flight)
  live is_dimmed = selection.wave is not none and wave != selection.wave
  live in_wave = wave.map(it => ", in the {time_text(it)} wave") else ""

  <Handle
    piece={:flight(flight.plane, at)}
    start={flight.departs}
    minutes={flight.minutes()}
    class="plain flight"
    class.beckoning={@beckoning == flight}
    class.pinned={wave is not none}
    class.inbound={flight.to == hub}
    class.brief={flight.minutes() < hour}
    class.dimmed={@is_dimmed}
    aria-label="{flight.plane.title}, {flight.from.title} to {flight.to.title}, {time_text(flight.departs)}{@in_wave}"
    style.--from={color_end(flight.from, flight.to).hue}
    style.--to={color_end(flight.to, flight.from).hue}
    style.--load="{@aboard * 100 / flight.model.seats}%"
  >
    <span>{flight.from.code}</span><span>"→{flight.to.code}"</span>
  </Handle>
}

// Nearly every flight touches the hub, so it's the other city's color that tells them apart.
fn color_end(city: City, other: City) -> City {
  if city == hub { other } else { city }
}
