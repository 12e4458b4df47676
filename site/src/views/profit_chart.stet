// The chart of each day's profit, in the books and in the season's closing dialog.
import widgets/list_keys
import ../money { signed }
import ../rules/season
import ../session

// A column for each day, which hangs below the line if it made a loss.
// `id` tells it from another chart on the page.
pub view ProfitChart(id: Literal) {
  live profits = session.current.log.map(entry => entry.profit)
  live top = max(@profits.max() else 0, 1)
  live range = F64(@top - min(@profits.min() else 0, 0))

  // The chart is one stop for the Tab key, at its last day, and the arrows move within it. They
  // wrap round, since a key that didn't move the focus would only hide the tooltip.
  fn step_from(at: Size, event: KeyEvent) {
    move = list_keys.move_for(event.key, :row) else return
    next = list_keys.item_after(move, at, @profits.size, :wrap, _ => true) else return
    event.prevent_default()
    Window.focus("{id}-day-{next}")
  }

  if @profits.max() is some(best) {
    <figure>
      <div
        class="days"
        style.--days={max(@profits.size, season.length)}
        style.--zero="{F64(@top) * 100.0 / @range}%"
      >
        for at, profit in @profits key at {
          label = "Day {at + 1}: {signed(profit)}"
          <div
            id="{id}-day-{at}"
            role="img"
            tabindex={if at == @profits.size - 1 { 0 } else { -1 }}
            aria-label={label}
            data-tip={label}
            class={if profit < 0 { "loss" } else { "gain" }}
            style.top="{F64(@top - max(profit, 0)) * 100.0 / @range}%"
            style.height="{F64(profit.abs()) * 100.0 / @range}%"
            on.keydown={step_from(at, event)}
          ></div>
        }
      </div>
      <figcaption>"Each day’s profit. The best was {signed(best)}."</figcaption>
    </figure>
  }
}
