// Narrowing a queue to one skill, for an observer who stays at one bench.
import widgets/menus
import ../../src/queue { Waiting }

// It has its own title, since it stays chosen when the queue has nothing left for that skill.
pub data Station { skill_id: Text, title: Text }

// This is outside the view, so that it outlasts a visit to another screen.
var chosen: Station? = none

// `rows` draws the requests to show, and is told which skill is chosen.
pub view Stations(listed: List<Waiting>, rows: view(List<Waiting>, Station?)) {
  live stations = stations_of(listed, @chosen)
  live selected = @stations.first_where(it => it.skill_id == @chosen?.skill_id)
  live choices: List<Station?> = [none] + @stations.map(it => some(it))

  // This takes one line however many skills there are, so that a held request stays in view.
  <div class="stations">
    <menus.Select aria-label="Skill" popup_label="Skill" popup_class="station-list">
      view label() { <Counted listed={listed} station={@selected}/> }
      for station in @choices key station?.skill_id else "" {
        <menus.Option selected={station == @selected} on.click={@chosen = station}>
          <Counted listed={listed} station={station}/>
        </menus.Option>
      }
    </menus.Select>
  </div>
  rows(listed.filter(it => it.hold is not none or is_for(it, @chosen?.skill_id)), @selected)
}

view Counted(listed: List<Waiting>, station: Station?) {
  <span class="station-title">"{station?.title else "All skills"} "</span>
  <span class="muted">"{listed.count(it => is_for(it, station?.skill_id))}"</span>
}

pub fn is_for(waiting: Waiting, skill_id: Text?) -> Bool {
  skill_id is none or skill_id == waiting.skill_id
}

// They go by title, so that they don't change places as requests come and go.
fn stations_of(listed: [Waiting], current: Station?) -> List<Station> {
  var titles = Map<Text, Text>()
  if current is some(station) { titles[station.skill_id] = station.title }
  for waiting in listed { titles[waiting.skill_id] = waiting.skill.title }
  titles
    .map((skill_id, title) => Station { skill_id, title })
    .sorted_by(it => it.title.lower_ascii())
}
