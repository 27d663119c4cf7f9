// What the map shows depends on the tab that's open beside it.
import ../dashboard
import ../ranking
import ./destinations { Arcs, Bubbles }
import ./links { Links }
import ./network { Lines, Stops }
import ./trail { Pins, Trail }

pub view Layers() {
  match dashboard.topic {
    :riders => {
      <Bubbles/>
      <Lines journeys={dashboard.selected_journeys}/>
      <Arcs/>
    }
    :links => {
      <Lines journeys={ranking.focused?.journeys else []}/>
      <Links/>
    }
    :cards => {
      <Lines journeys={[]}/>
      <Trail/>
    }
    :crowded => <Lines journeys={dashboard.selected_journeys}/>
  }
  <Stops/>
  if dashboard.topic == :cards { <Pins/> }
}

pub view Key() {
  <p class="key note">
    match dashboard.topic {
      :riders => {
        <span><i class="ending"></i>"Journeys that end here"</span>
        <span><i class="riders"></i>"Wider lines carry more of them"</span>
      }
      :links => {
        <span><i class="wanted"></i>"The bus that's missing"</span>
        <span><i class="riders"></i>"The way that riders go now"</span>
      }
      :cards => <span><i class="ending"></i>"Within a walk of where the card turned up"</span>
      :crowded => <span><i class="riders"></i>"Wider lines carry more riders"</span>
    }
  </p>
}
