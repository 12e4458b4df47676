// The column beside the map.
import ../selection
import ./city_panel { CityPanel }

pub view Desk() {
  <aside id="desk" aria-label="Desk">
    <div class="panel"><CityPanel city={selection.city}/></div>
  </aside>
}
