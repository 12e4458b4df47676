// The canvas that has the light and the contrails. They're soft and slow to paint, so it has fewer
// pixels than the others, and a change of plan doesn't repaint it.
import browser
import ../map/contrails
import ../map/drawing
import ../map/traffic
import ../playback
import ../rules/clock
import ../session

const pixel_ratio = 0.6

pub view Weather(size: (F64, F64)) {
  task paint {
    restart on size, session.is_flying, session.yesterday, playback.minute

    await next_draw()
    pen = drawing.fresh(document.element("canvas#weather"), pixel_ratio) else return
    minute = if session.is_flying { playback.minute } else { F64(playback.dawn) }
    traffic.paint_night(pen, minute)
    if session.yesterday is some(flown) {
      contrails.paint(pen, flown.flights, minute + F64(clock.midnight))
    }

    if session.replay is some(replay) { contrails.paint(pen, replay.flights(), minute) }
  }

  <canvas id="weather" aria-hidden="true"></canvas>
}
