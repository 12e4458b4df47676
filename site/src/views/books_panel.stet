// Where a day's money goes, and how the season has gone.
import ../money { dollars }
import ../rules/day { Day }
import ../rules/season
import ../selection
import ../session
import ./profit_chart { ProfitChart }
import ./result { Result }
import ./which_day { WhichDay }

pub view BooksPanel() {
  live worth = session.current.worth()

  <WhichDay/>
  <Accounts shown={selection.reported.shown}/>
  <section>
    <h3 id="worth">"Worth {dollars(@worth)}: {season.rank(@worth).title}"</h3>
    <p class="muted" id="next-rank">
      "That’s last night’s cash, plus what the planes and slots would sell for."
      if season.Rank.all.first_where(rank => rank.worth > max(@worth, 0)) is some(next) {
        " The next rank, {next.title}, takes {dollars(next.worth)}."
      }
    </p>
    <ProfitChart id="books"/>
  </section>
}

view Accounts(shown: Day) {
  <dl id="accounts">
    <Account label="Fares from {shown.travelers().with_commas()} travelers" amount={shown.fares()}/>
    <Account label="Fuel and crews" amount={-shown.running_costs()}/>
    <Account label="{shown.flights.size} places in the timetable" amount={-shown.place_fees()}/>
    <Account label="Gates" amount={-shown.gate_rent}/>
    <Account label="Profit" amount={shown.profit()}/>
  </dl>
}

view Account(label: Str, amount: Int) {
  <div><dt>{label}</dt><dd><Result amount={amount}/></dd></div>
}
