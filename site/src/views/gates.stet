// The gates of the airline's busiest airport, on the same scale as the timetable.
import ../money { dollars }
import ../rules/airports
import ../rules/cities { hub }
import ../session
import ./timeline { left_of, width_of }

pub view Gates() {
  live plan = session.plan_with_drag
  live city = @plan.cities().min_by(it => -@plan.departures_from(it)) else hub
  live stays = airports.stays_at(@city, @plan.planes)
  live count = airports.gates_needed(@stays)

  <div class="gates">
    <p>
      <b>"{@count} {@city.code} {if @count == 1 { "gate" } else { "gates" }}"</b>
      <small>"{dollars(airports.gate_rent(@count))} a day"</small>
      <small>"{airports.percent_empty(@stays)}% empty"</small>
    </p>
    <div class="apron">
      for number, gate in airports.by_gate(@stays) key number {
        <div class="gate">
          for at, stay in gate key at {
            <i
              style.left="{left_of(stay.from)}%"
              style.width="{width_of(stay.until - stay.from)}%"
            ></i>
          }
        </div>
      }
    </div>
  </div>
}
