// The column beside the map.
import widgets/tabs
import ../selection { Topic }
import ./books_panel { BooksPanel }
import ./city_panel { CityPanel }
import ./fleet_panel { FleetPanel }
import ./goal_card { GoalCard }
import ./journeys_panel { JourneysPanel }
import ./routes_panel { RoutesPanel }

pub view Desk() {
  <aside id="desk" aria-label="Desk">
    <GoalCard/>
    <tabs.Tabs
      id="topics"
      class="topics"
      aria-label="Topics"
      items={Topic.all}
      selected={selection.topic}
      on.select={selection.open(value)}
    >
      view label(topic) { {topic.title} }
    </tabs.Tabs>
    <tabs.Panel id="topics" class="panel" key={selection.topic}>
      match selection.topic {
        :city => <CityPanel city={selection.city}/>
        :routes => <RoutesPanel/>
        :journeys => <JourneysPanel/>
        :fleet => <FleetPanel/>
        :books => <BooksPanel/>
      }
    </tabs.Panel>
  </aside>
}
