import ../desk
import ./episode_list { EpisodeList }
import ./episode_panel { EpisodePanel }
import ./season_chart { SeasonChart }

pub view EpisodesScreen() {
  <SeasonChart/>
  <div class="bench">
    <EpisodeList/>
    if desk.current is some(item) { <EpisodePanel key={item.episode} item={item}/> }
  </div>
}
