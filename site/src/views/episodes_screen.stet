import icons { Icon }
import ../desk
import ../study
import ./episode_list { EpisodeList }
import ./episode_panel { EpisodePanel }
import ./mark_dialog { MarkDialog }
import ./season_chart { SeasonChart }

pub view EpisodesScreen() {
  <SeasonChart/>
  <div class="bench">
    <EpisodeList/>
    if desk.current is some(item) {
      <EpisodePanel key={item.episode} item={item}/>
    } else if study.found.lapsed.is_empty() and study.found.lapsed_corrections.is_empty() {
      <AllSettled/>
    } else {
      <OnlyLapsed/>
    }
  </div>
  if desk.marking is some(start) { <MarkDialog start={start}/> }
}

view AllSettled() {
  <section class="sheet all-settled">
    <Icon name={icons.cloud_sun_rain}/>
    <h2 id="episode-heading" tabindex="-1">
      if study.found.items.is_empty() {
        "Nothing needs settling"
      } else {
        "Every episode is settled"
      }
    </h2>
    <p class="muted">"The daily record is ready, with the origin of every value."</p>
    <button class="primary" on.click={desk.show(:series)}>"See the daily record"</button>
  </section>
}

view OnlyLapsed() {
  <section class="sheet all-settled">
    <Icon name={icons.cloud_alert}/>
    <h2 id="episode-heading" tabindex="-1">"A lapsed decision is still unsettled"</h2>
    <p class="muted">"Mark an episode on its days and settle them again, or forget it."</p>
  </section>
}
