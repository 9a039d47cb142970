// A row for each learner, and a column for each skill.
import extra/data_table { Column, DataTable }
import ../../share/status { Status }
import ../../src/overview { LearnerRow, Overview }

pub view ClassTable(everyone: Overview) {
  live columns = columns_for(everyone)
  live table = data_table.table(everyone.learners, it => it.id, @columns, default_sort: "name")

  <DataTable table={@table} label="Learners" cards={false} class="pin-first class-table">
    view buttons() { <Legend/> }
    view cell(learner, field) {
      if everyone.skills.find_where(skill => skill.id == field) is some(at) {
        status = learner.statuses.get(at) else return
        <Rings
          status={status}
          role="img"
          aria-label={status.label}
          data-tip="{everyone.skills[at].title}: {status.label}"
        />
      } else if field == "name" {
        <div class="learner">
          <a href="/class/{learner.id}">{learner.name}</a>
          <div class="email wide-only">{learner.email}</div>
        </div>
      } else {
        "{learner.confirmed} of {learner.statuses.size}"
      }
    }
  </DataTable>
}

fn columns_for(everyone: Overview) -> List<Column> {
  var columns: List<Column> = [
    data_table.column("name", "Learner", cell_class: "wrap", also_shows: ["email"]),
    data_table.column("confirmed", "Confirmed", searchable: false),
  ]
  for skill in everyone.skills {
    columns.push(data_table.column(skill.id, skill.title, has_data: false))
  }

  columns
}

view Legend() {
  <div class="row muted">
    for status in Status.all {
      <span class="legend"><Rings status={status}/>{status.label}</span>
    }
  </div>
}

// A status as two rings, each of which is filled by a pass. So it doesn't rest on color alone.
view Rings(status: Status, ...span) {<span class="rings is-{status.name}" ...><i></i><i></i></span>}
