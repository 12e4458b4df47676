// What's written over the map: the clock while a day is flown, and afterward how it went.
import icons { Icon }
import ../money { dollars }
import ../playback
import ../rules/clock { time_text }
import ../rules/day { Day }
import ../session
import ./help
import ./result { Result }

pub view DayStrip() {
  if session.replay is some(replay) {
    <Flying flown={replay.flown}/>
  } else if session.current.log.is_empty() {
    <p class="strip">
      "Grow an airline by timing its flights to meet."
      <button class="link" on.click={help.open()}>"How to play"</button>
    </p>
  }
  <div role="status">
    if not session.is_flying and session.current.log.last() is some(entry) {
      <p class="strip" id="last-day">
        <b>"Day {session.current.log.size}: "<Result amount={entry.profit}/></b>
        <span>
          "{entry.travelers.with_commas()} flew, and {entry.changers.with_commas()} made a connection"
        </span>
      </p>
    }
  </div>
}

view Flying(flown: Day) {
  live minute = playback.minute.to_int_clamped()

  <div class="strip">
    <b class="clock" role="timer">{time_text(@minute)}</b>
    <span id="takings">"{dollars(flown.fares_landed_by(@minute))} in fares"</span>
    <button
      class="ghost small icon"
      aria-label="Pause"
      aria-pressed={playback.is_paused}
      on.click={playback.toggle_pause()}
    >
      <Icon name={icons.pause}/>
    </button>
    <button
      class="ghost small icon"
      aria-label="Faster"
      aria-pressed={playback.is_hurried}
      on.click={playback.toggle_hurry()}
    >
      <Icon name={icons.fast_forward}/>
    </button>
    <button class="small" on.click={playback.finish()}>"Skip"</button>
  </div>
}
