// The switch between yesterday and today's forecast, which the three reports share.
import ../selection
import ../session

pub view WhichDay() {
  <div class="segmented" role="group" aria-label="Which day">
    <button
      class="small"
      disabled={session.yesterday is none}
      aria-pressed={selection.is_looking_back}
      on.click={selection.look_back()}
    >
      "Yesterday"
    </button>
    <button
      class="small"
      aria-pressed={not selection.is_looking_back}
      on.click={selection.look_ahead()}
    >
      "Today’s forecast"
    </button>
  </div>
}
