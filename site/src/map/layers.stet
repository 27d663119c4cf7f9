// What the map shows depends on the tab that's open beside it.
import ../crowds
import ../dashboard
import ../ranking
import ../rules/capacity { comfortable_load, seats }
import ./destinations { Arcs, Bubbles }
import ./links { Links }
import ./network { Lines, Stops }
import ./standing { Standing }
import ./trail { Pins, Trail }

pub view Layers() {
  match dashboard.topic {
    :riders => {
      <Bubbles/>
      <Lines journeys={dashboard.selected_journeys}/>
      <Arcs/>
    }
    :links => {
      <Lines journeys={ranking.focused?.journeys else []}/>
      <Links/>
    }
    :cards => {
      <Lines journeys={[]}/>
      <Trail/>
    }
    :crowded => if crowds.chosen is some(run) {
      <Lines journeys={[]}/>
      <Standing run={run}/>
    } else {
      <Lines journeys={dashboard.selected_journeys}/>
    }
  }
  <Stops/>
  if dashboard.topic == :cards { <Pins/> }
}

pub view Key() {
  <p class="key note">
    match dashboard.topic {
      :riders => {
        <span><i class="ending"></i>"Journeys that end here"</span>
        <span><i class="riders"></i>"Wider lines carry more of them"</span>
      }
      :links => {
        <span><i class="wanted"></i>"The bus that's missing"</span>
        <span><i class="riders"></i>"The way that riders go now"</span>
      }
      :cards => <span><i class="ending"></i>"Within a walk of where the card turned up"</span>
      :crowded => if crowds.chosen is none {
        <span><i class="riders"></i>"Wider lines carry more riders"</span>
      } else {
        <span><i class="band crowding-standing"></i>"Likely standing, over {seats}"</span>
        <span><i class="band crowding-packed"></i>"Packed, over {comfortable_load}"</span>
      }
    }
  </p>
}
