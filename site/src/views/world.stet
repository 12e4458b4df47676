// The map. It's three canvases, one over another, and a button for each city.
import browser
import page
import ../map/drawing
import ../map/terrain
import ../rules/cities { City, map_height, map_width }
import ../selection
import ../session
import ./day_strip { DayStrip }
import ./sky { Sky }
import ./weather { Weather }

pub view World() {
  var size = (0.0, 0.0)

  task measure {
    await page.watch_rect("#world", rect => @size = (rect?.width else 0.0, rect?.height else 0.0))
  }

  task paint_terrain {
    restart on @size

    await next_draw()
    pen = drawing.fresh(document.element("canvas#terrain"), window.device_pixel_ratio) else return
    terrain.paint(pen)
  }

  <section id="world" aria-label="Map">
    <canvas id="terrain" aria-hidden="true"></canvas>
    <Weather size={@size}/>
    <Sky size={@size}/>
    <div class="places" class.flying={session.is_flying}>
      for city in City.all { <Place city={city}/> }
    </div>
    <DayStrip/>
  </section>
}

view Place(city: City) {
  fn pick() {
    selection.pick_city(city)

    // On a phone, the desk is far enough down that nothing would seem to happen.
    Window.scroll_into_view("best-trips")
  }

  <button
    class="plain place"
    class.served={session.plan_with_drag.departures_from(city) > 0}
    style.left="{city.x / map_width * 100.0}%"
    style.top="{city.y / map_height * 100.0}%"
    aria-pressed={selection.topic == :city and selection.city == city}
    on.click={pick()}
  >
    <span>{city.title}</span>
  </button>
}
