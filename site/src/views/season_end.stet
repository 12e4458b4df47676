// The dialog that closes a season. It's shown until the player carries on or starts again.
import widgets/dialog
import ../money { dollars }
import ../rules/goals { Goal }
import ../rules/season { Rank }
import ../session
import ./new_airline
import ./profit_chart { ProfitChart }

pub view SeasonEnd() {
  if session.current.log.size == season.length and not session.is_flying { <ClosingDialog/> }
}

view ClosingDialog() {
  var is_open = true

  // If the season ended while "Start a new airline?" was being asked, this mustn't cover it.
  var is_waiting = new_airline.ask_to_start.running

  live log = session.current.log
  live rank = season.rank(session.current.worth())
  live stars = Int(@rank) + 1

  task stop_waiting {
    run while not new_airline.ask_to_start.running

    @is_waiting = false
  }

  if @is_open and not @is_waiting {
    <dialog.AlertDialog aria-label="The season is over" on.close={@is_open = false}>
      <div class="rank">
        <p class="muted">"After {season.length} days, your airline ranks as"</p>
        <h2>{@rank.title}</h2>
        <p class="stars" role="img" aria-label="{@stars} of {Rank.all.size} stars">
          "{"★".repeat(@stars)}{"☆".repeat(Rank.all.size - @stars)}"
        </p>
      </div>
      <dl>
        <div><dt>"Worth"</dt><dd>{dollars(session.current.worth())}</dd></div>
        <div><dt>"Travelers"</dt><dd>{@log.sum(entry => entry.travelers).with_commas()}</dd></div>
        <div>
          <dt>"Made a connection"</dt><dd>{@log.sum(entry => entry.changers).with_commas()}</dd>
        </div>
        <div>
          <dt>"Goals"</dt>
          <dd>"{@log.count(entry => entry.goal is not none)} of {Goal.all.size}"</dd>
        </div>
      </dl>
      <ProfitChart id="season"/>
      <footer>
        <button on.click={new_airline.ask_to_start()}>"Start a new airline"</button>
        <button class="primary" autofocus on.click={@is_open = false}>"Keep flying"</button>
      </footer>
    </dialog.AlertDialog>
  }
}
