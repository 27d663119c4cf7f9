// What the map shows depends on the tab that's open beside it.
import ../dashboard
import ../ranking
import ./destinations { Arcs, Bubbles }
import ./links { Links }
import ./network { Lines }

pub view Layers() {
  match dashboard.topic {
    :riders => {
      <Bubbles/>
      <Lines journeys={dashboard.selected_journeys}/>
      <Arcs/>
    }
    :links => {
      <Lines journeys={ranking.focused?.journeys else []}/>
      <Links/>
    }
  }
}

pub view Key() {
  <p class="key note">
    match dashboard.topic {
      :riders => {
        <span><i class="ending"></i>"Journeys that end here"</span>
        <span><i class="riders"></i>"Wider lines carry more of them"</span>
      }
      :links => {
        <span><i class="wanted"></i>"The bus that's missing"</span>
        <span><i class="riders"></i>"The way that riders go now"</span>
      }
    }
  </p>
}
