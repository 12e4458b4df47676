// The strip under the timetable, with the figures of the picked flight or wave, and what can be
// done to it.
import icons { Icon }
import widgets/menus
import ../money { dollars }
import ../rules/cities { hub }
import ../rules/clock { Wave, time_text }
import ../rules/plane { Plane, wave_minutes }
import ../rules/report
import ../rules/scheduling
import ../rules/waves { Piece }
import ../selection { Pick }
import ../session
import ./handover_menu { Handovers }
import ./result { Result }

pub view FlightBar() {
  <div id="flight-bar" tabindex="-1">
    if selection.pick is some(pick) {
      <Summary pick={pick}/>
      <Controls pick={pick}/>
    } else if selection.wave is some(wave) and selection.piece is some(piece) {
      <WaveSummary wave={wave}/>
      <div class="controls">
        <Steps piece={piece}/>
        <button class="small" on.click={remove(wave)}>"Remove wave"</button>
      </div>
    } else {
      <p class="muted">"Drag a flight to retime it, or pick one to see how it does."</p>
      <p class="legend muted">
        <span class="transfer">"Travelers changing"</span>
        <span class="miss">"Just missed"</span>
        <span class="peak">"Rush hour"</span>
      </p>
    }
  </div>
}

view Summary(pick: Pick) {
  live flight = pick.flight
  live figures =
    session.forecast.flights.find(@flight).map(at => report.by_flight(session.forecast)[at])

  <p class="summary">
    <b>
      "{@flight.from.title} → {@flight.to.title}, {time_text(@flight.departs)}–{time_text(@flight.arrives)}"
    </b>
    if @figures is some(figures) {
      <small>
        "{figures.aboard} of {figures.seats} seats · "
        <Result amount={figures.on_paper()}/>
        " on paper · feeds {dollars(figures.feed)}"
      </small>
    }
  </p>
}

view WaveSummary(wave: Wave) {
  live landing = selection.wave_flights.count(flight => flight.to == hub)
  live changers = selection.wave_changes.sum(transfer => transfer.count)

  <p class="summary">
    <b>
      "{time_text(wave)} wave: {@changers.with_noun("traveler changes", "travelers change")} planes"
    </b>
    <small>
      if selection.wave_flights.is_empty() {
        "Pick a flight to join it to this wave."
      } else {
        "{@landing} in at {time_text(wave - wave_minutes)} · {selection.wave_flights.size - @landing} out at {time_text(wave)}"
      }
    </small>
  </p>
}

view Controls(pick: Pick) {
  live wait = scheduling.can_wait_for(pick.plane, pick.at, session.forecast.flights)
  live next_stop = (pick.at + 1) % pick.plane.stops.size

  live piece = Piece.flight(pick.plane.name, pick.at)

  <div class="controls">
    if @wait is some(miss) {
      <button class="small wait" on.click={session.move_by(@piece, miss.minutes_short)}>
        "Wait {miss.minutes_short} min for {miss.inbound.from.code}"
      </button>
    }
    <Steps piece={@piece}/>
    if pick.flight.from == hub or pick.flight.to == hub { <WaveMenu pick={pick}/> }
    if scheduling.without_round_trip(pick.plane, pick.at) is some(lighter) {
      <button class="small" on.click={reshape(lighter)}>"Cancel round trip"</button>
    }
    <menus.Menu class="small icon" aria-label="More changes" popup_class="more-changes">
      view label() { <Icon name={icons.ellipsis}/> }
      <Change to={scheduling.without_stop(pick.plane, @next_stop)}>
        "Skip this stop at {pick.flight.to.title}"
      </Change>
      <Change to={scheduling.first_flight_last(pick.plane)}>
        "Move {pick.plane.name.title}’s first flight to the end of the day"
      </Change>
      <Change to={scheduling.last_flight_first(pick.plane)}>
        "Move {pick.plane.name.title}’s last flight to the start of the day"
      </Change>
      <Handovers pick={pick}/>
    </menus.Menu>
  </div>
}

view WaveMenu(pick: Pick) {
  live own = pick.plane.stops[pick.at].wave

  // The waves that it can join come first.
  live choices = session.plan_with_drag.waves
    .filter(wave => wave != @own)
    .map(wave => (wave, scheduling.joined(pick.plane, pick.at, wave)))
    .sorted_by(choice => choice.1 is none)

  <menus.Menu id="wave-menu" class="small">
    view label() {
      if @own is some(wave) { "In {time_text(wave)} wave" } else { "Join a wave" }
    }
    if @own is some(wave) {
      <menus.MenuItem on.click={session.replan_plane(scheduling.loosened(pick.plane, pick.at))}>
        "Leave the {time_text(wave)} wave"
      </menus.MenuItem>
    }
    for (wave, joined) in @choices key wave {
      if joined is some(changed) {
        <menus.MenuItem on.click={session.replan_plane(changed)}>
          "Join the {time_text(wave)} wave"
        </menus.MenuItem>
      } else {
        <menus.MenuItem disabled>
          "{pick.plane.name.title}’s day can’t fit it in the {time_text(wave)} wave"
        </menus.MenuItem>
      }
    }
    if session.plan_with_drag.waves.is_empty() {
      <menus.MenuItem disabled>"First add a wave, above the timetable"</menus.MenuItem>
    }
  </menus.Menu>
}

view Steps(piece: Piece) {
  <button
    class="small icon"
    aria-label="Five minutes earlier"
    on.click={session.move_by(piece, -clock.step)}
  >
    <Icon name={icons.chevron_left}/>
  </button>
  <button
    class="small icon"
    aria-label="Five minutes later"
    on.click={session.move_by(piece, clock.step)}
  >
    <Icon name={icons.chevron_right}/>
  </button>
}

// `to` is none if the plane couldn't fly its day after the change.
view Change(to: Plane?, children: view()) {
  <menus.MenuItem disabled={to is none} on.click={reshape(to else return)}>
    children()
  </menus.MenuItem>
}

// These changes renumber the plane's flights, so the pick can't be kept.
fn reshape(changed: Plane) {
  if session.replan_plane(changed) { selection.let_go() }
}

fn remove(wave: Wave) {
  if session.replan(session.plan_with_drag.without_wave(wave)) { selection.let_go() }
}
