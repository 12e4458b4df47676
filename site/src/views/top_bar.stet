// The bar along the top, with the figures that matter most.
import icons { Icon }
import ../commands
import ../money { dollars }
import ../rules/cities
import ../rules/season
import ../session
import ./help
import ./new_airline
import ./result { Result }

pub view TopBar() {
  live today = session.current.today()

  <header>
    <h1><Icon name={icons.plane}/>"Change at the Hub"</h1>
    <dl>
      <div>
        <dt>"Day"</dt>
        <dd id="day">
          "{@today}" if @today <= season.length { <small>" of {season.length}"</small> }
        </dd>
      </div>
      <div>
        <dt>"Cash"</dt>
        <dd id="cash" class.loss={session.current.cash() < 0}>{dollars(session.current.cash())}</dd>
      </div>
      <div>
        <dt>"Forecast"</dt>
        <dd id="forecast"><Result amount={session.forecast.profit()}/><small>" a day"</small></dd>
      </div>
      <div>
        <dt>"Journeys"</dt>
        <dd id="journeys">
          "{session.forecast.journeys_sold()}" <small>" of {cities.journey_count}"</small>
        </dd>
      </div>
    </dl>
    <div class="tools">
      <button
        class="ghost icon"
        aria-label="Undo"
        data-tip="Undo"
        disabled={not session.can_undo}
        on.click={commands.run(:undo)}
      >
        <Icon name={icons.undo_2}/>
      </button>
      <button
        class="ghost icon"
        aria-label="Redo"
        data-tip="Redo"
        disabled={not session.can_redo}
        on.click={commands.run(:redo)}
      >
        <Icon name={icons.redo_2}/>
      </button>
      <button
        class="ghost icon"
        aria-label="New airline"
        data-tip="New airline"
        on.click={new_airline.ask_to_start()}
      >
        <Icon name={icons.rotate_ccw}/>
      </button>
      <button class="ghost icon" aria-label="Help" data-tip="Help" on.click={help.open()}>
        <Icon name={icons.circle_question_mark}/>
      </button>
      <button class="primary" disabled={session.is_flying} on.click={commands.run(:fly)}>
        <Icon name={icons.plane_takeoff}/>"Fly the day"
      </button>
    </div>
  </header>
}
