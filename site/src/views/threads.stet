// The threads over the timetable, which run from each landing to the flights that people change to.
import ../rules/itineraries
import ../rules/plane { Flight }
import ../rules/report
import ../selection
import ../session
import ./timeline { first_minute, minutes_shown }

// The drawing's units are minutes across, and tenths of a lane down.
const lane_height = 10

// In a fleet of more planes than this, only the picked flight's near misses are drawn.
const small_fleet = 3

pub view Threads() {
  live flights = session.forecast.flights
  live picked = selection.pick?.flight
  live lanes = session.plan_with_drag.planes.size

  <svg
    viewBox="{first_minute} 0 {minutes_shown} {@lanes * lane_height}"
    preserveAspectRatio="none"
    aria-hidden="true"
    class.has-pick={@picked is not none}
    class.has-wave={selection.wave is not none}
  >
    for at, transfer in report.transfers(session.forecast) key at {
      (inbound, onward) = (@flights[transfer.inbound], @flights[transfer.onward])
      <path
        class="transfer"
        class.picked={@picked == inbound or @picked == onward}
        class.in-wave={selection.wave_changes.has(transfer)}
        d={curve(inbound, onward)}
        stroke-width={0.4 + F64(transfer.count).sqrt() * 0.6}
      />
    }
    for at, miss in itineraries.near_misses(@flights) key at {
      is_picked = @picked == miss.inbound or @picked == miss.onward
      if is_picked or @lanes <= small_fleet {
        <path class="miss" class.picked={is_picked} d={curve(miss.inbound, miss.onward)}/>
      }
    }
  </svg>
}

fn curve(inbound: Flight, onward: Flight) -> Text {
  (start, end) = (middle_of_lane(inbound), middle_of_lane(onward))
  reach = max((onward.departs - inbound.arrives) / 2, itineraries.change_time)
  "M {inbound.arrives} {start} C {inbound.arrives + reach} {start} {onward.departs - reach} {end} {onward.departs} {end}"
}

fn middle_of_lane(flight: Flight) -> Int {
  lanes_above = session.plan_with_drag.planes.count(it => Int(it.name) < Int(flight.plane))
  lanes_above * lane_height + lane_height / 2
}
