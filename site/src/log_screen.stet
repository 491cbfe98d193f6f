// Every failure, newest first.
import extra/data_table { DataTable, column }
import ../../src/logbook { Entry, Stage }
import ./service_mark { ServiceIcon }
import ./shell { Shell }
import ./words

view LogScreen() at "/log" in Shell {
  live entries = await Server.logbook.list()
  live columns = [
    column("name", "Equipment", filter: true),
    column("stage", "Status", filter: true),
    column("times.failed_at", "Failed"),
    column("times.repaired_at", "Repaired"),
    column("minutes", "Down for"),
  ]
  live table = data_table.table(@entries, row_id, @columns, default_sort: "-times.failed_at")

  <title>"Failures"</title>
  <h1>"Failures"</h1>
  <DataTable table={@table} label="Failures" empty="Nothing has failed yet.">
    view cell(entry, field) {
      match field {
        "name" => {
          <a class="row-link service-label" href="/log/{entry.id.equipment_id}/{entry.id.position}">
            <ServiceIcon service={entry.service}/>
            {entry.name}
          </a>
        }
        "stage" => <StageBadge stage={entry.stage}/>
        "times.failed_at" => "{words.full_time(entry.times.failed_at)}"
        "times.repaired_at" => "{entry.times.repaired_at.map(at => words.full_time(at)) else "–"}"
        else => if entry.stage is :withdrawn { "–" } else { "{words.length(entry.minutes)}" }
      }
    }
  </DataTable>
}

fn row_id(entry: Entry) -> Text { "{entry.id.equipment_id}/{entry.id.position}" }

pub view StageBadge(stage: Stage) {
  match stage {
    :down => <span class="badge danger">"Down"</span>
    :repaired => <span class="badge success">"Repaired"</span>
    :withdrawn => <span class="badge">"Withdrawn"</span>
  }
}
