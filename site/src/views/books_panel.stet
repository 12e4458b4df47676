// Where a day's money goes, and how the season has gone.
import widgets/list_keys
import ../rules/day { Day }
import ../rules/season
import ../selection
import ../session
import ./money { Result, dollars, signed }
import ./routes_panel { WhichDay }

pub view BooksPanel() {
  live worth = session.current.worth()

  <WhichDay/>
  <Accounts shown={selection.reported.shown}/>
  <section>
    <h3 id="worth">"Worth {dollars(@worth)}: {season.rank(@worth).title}"</h3>
    <p class="muted" id="next-rank">
      "That’s last night’s cash, plus what the planes and slots would sell for."
      if season.Rank.all.first_where(rank => rank.worth > max(@worth, 0)) is some(next) {
        " The next rank, {next.title}, takes {dollars(next.worth)}."
      }
    </p>
    <ProfitChart id="books"/>
  </section>
}

view Accounts(shown: Day) {
  <dl id="accounts">
    <Account label="Fares from {shown.travelers().with_commas()} travelers" amount={shown.fares()}/>
    <Account label="Fuel and crews" amount={-shown.running_costs()}/>
    <Account label="{shown.flights.size} places in the timetable" amount={-shown.place_fees()}/>
    <Account label="Gates" amount={-shown.gate_rent}/>
    <Account label="Profit" amount={shown.profit()}/>
  </dl>
}

view Account(label: Str, amount: Int) {
  <div><dt>{label}</dt><dd><Result amount={amount}/></dd></div>
}

// A column for each day, which hangs below the line if it made a loss.
// `id` tells it from another chart on the page.
pub view ProfitChart(id: Literal) {
  live profits = session.current.log.map(entry => entry.profit)
  live top = max(@profits.max() else 0, 1)
  live range = F64(@top - min(@profits.min() else 0, 0))

  // The chart is one stop for the Tab key, at its last day, and the arrows move within it. They
  // wrap round, since a key that didn't move the focus would only hide the tooltip.
  fn step_from(at: Size, event: KeyEvent) {
    move = list_keys.move_for(event.key, :row) else return
    next = list_keys.item_after(move, at, @profits.size, :wrap, _ => true) else return
    event.prevent_default()
    Window.focus("{id}-day-{next}")
  }

  if @profits.max() is some(best) {
    <figure>
      <div
        class="days"
        style.--days={max(@profits.size, season.length)}
        style.--zero="{F64(@top) * 100.0 / @range}%"
      >
        for at, profit in @profits key at {
          label = "Day {at + 1}: {signed(profit)}"
          <div
            id="{id}-day-{at}"
            role="img"
            tabindex={if at == @profits.size - 1 { 0 } else { -1 }}
            aria-label={label}
            data-tip={label}
            class={if profit < 0 { "loss" } else { "gain" }}
            style.top="{F64(@top - max(profit, 0)) * 100.0 / @range}%"
            style.height="{F64(profit.abs()) * 100.0 / @range}%"
            on.keydown={step_from(at, event)}
          ></div>
        }
      </div>
      <figcaption>"Each day’s profit. The best was {signed(best)}."</figcaption>
    </figure>
  }
}
