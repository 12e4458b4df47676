// How to play.
import widgets/dialog
import widgets/shortcuts
import ../commands
import ../money { dollars }
import ../rules/airports { gate_rent }
import ../rules/itineraries { change_time }
import ../rules/plane { turnaround, wave_minutes }
import ../rules/season

var is_open = false

pub fn open() { @is_open = true }

pub view Help() {
  if not @is_open { return }
  <dialog.Dialog class="help" aria-label="How to play" on.close={@is_open = false}>
    <h2 tabindex="-1" autofocus>"How to play"</h2>
    <p>
      "Few pairs of cities can fill a plane. But when your flights meet at Halfway, each new route sells journeys to every city that’s already on your map. Make the airline worth all you can in {season.length} days."
    </p>
    <div class="points">
      <Point title="Build the day">
        "Pick a city to add a round trip, and drag its flights into place. The timetable repeats daily. Each departure needs a slot, bought once, and a place in the timetable at {dollars(airports.off_peak_fee)} a day, or {dollars(airports.peak_fee)} in the rush hours."
      </Point>
      <Point title="Waves">
        "A wave is a time at Halfway. Add one above the timetable, then pick flights and join them to it. They land {wave_minutes} minutes before it or leave on it, so everyone has time to change. Drag the wave, or any flight in it, and they all move together. Nothing else pushes them."
      </Point>
      <Point title="Trips that connect">
        "Once you have waves, a city also offers trips that leave with one and return for another, and nights away. Pick a wave to see how many travelers it takes from one plane to another."
      </Point>
      <Point title="Planes">
        "A plane leaves only from where it last landed, at least {turnaround} minutes later. A flight’s ⋯ menu changes where its plane sleeps, which takes one empty flight before dawn."
      </Point>
      <Point title="Handing a trip over">
        "A full trip wants the bigger plane. A flight’s ⋯ menu gives its round trip to another plane, or swaps it for the one that she’s flying then, and shows the change to the forecast. The flights keep their cities and their waves."
      </Point>
      <Point title="Travelers">
        "Each buys the best mix of fare and time with a seat on every leg, or else takes the boat. They need {change_time} minutes to change, will change twice at most, and mind a little when they leave."
      </Point>
      <Point title="Gates">
        "Planes on the ground together need a gate each, and you rent it all day. One costs {dollars(gate_rent(1))}, two {dollars(gate_rent(2))}, four {dollars(gate_rent(4))} and eight {dollars(gate_rent(8))}."
      </Point>
      <Point title="The route report">
        "An "
        <b class="is-earner">"earner"</b>
        " covers its own costs. A "
        <b class="is-feeder">"feeder"</b>
        " doesn’t, but the day would make no more without it, even once others took its travelers’ seats. Without a "
        <b class="is-drain">"drain"</b>
        ", the day would make more. The report gives what each adds, judged alone. Pick a route there to set its fare."
      </Point>
      <Point title="The forecast">
        "It follows every change, using a typical day’s travelers. The real ones differ a little. Until you fly, anything can be undone for free."
      </Point>
    </div>
    <details>
      <summary>"Keys"</summary>
      <p>
        "The left and right arrows move a flight or a wave by five minutes, or by thirty with Shift. On a flight, W lists the waves that it can join."
      </p>
      <shortcuts.Sheet commands={commands.all}/>
    </details>
    <button class="primary" on.click={@is_open = false}>"Got it"</button>
  </dialog.Dialog>
}

view Point(title: Str, children: view()) {
  <section><h3>{title}</h3><p>children()</p></section>
}
