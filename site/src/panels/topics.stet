// The tabs beside the map.
import widgets/tabs
import ../dashboard { Topic }
import ./cards { Cards }
import ./crowded_buses { CrowdedBuses }
import ./flows { Flows }
import ./load { Load }
import ./missing_links { MissingLinks }

pub view Topics() {
  <tabs.Tabs
    id="topics"
    class="topics"
    aria-label="Topics"
    items={Topic.all}
    selected={dashboard.topic}
    on.select={dashboard.show(value)}
  >
    view label(topic) { {topic.label} }
  </tabs.Tabs>
  <tabs.Panel id="topics" class="topic">
    match dashboard.topic {
      :riders => {
        <Flows/>
        <Load/>
      }
      :links => <MissingLinks/>
      :cards => <Cards/>
      :crowded => <CrowdedBuses/>
    }
  </tabs.Panel>
}
