// Everyone in the crew, and how much of the show leans on each of them.
import avatar { Avatar }
import extra/data_table
import ../../src/crew
import ./layout { Shell }
import ./words

view CrewScreen() at "/crew" in Shell {
  live standings = await Server.crew.standings()
  live columns = [
    data_table.column("name", "Dancer"),
    data_table.column("routine_count", "Routines"),
    data_table.column("part_count", "Parts"),
    data_table.column("vital_seconds", "Minutes at stake"),
    data_table.column("vital", "Can't be danced without them", cell_class: "wrap", has_data: false),
  ]
  live table = data_table.table(@standings, row => row.id, @columns, default_sort: "name")

  <title>"Crew"</title>
  <header>
    <hgroup>
      <h1>"Crew"</h1>
      <p>
        "Where a routine can't be danced without someone, it's worth teaching their part to another."
      </p>
    </hgroup>
  </header>
  <data_table.Table table={@table} label="Crew">
    view cell(row, field) {
      match field {
        "name" => <span class="row"><Avatar name={row.name}/><b>{row.name}</b></span>
        "vital_seconds" => "{words.length(row.vital_seconds)}"
        "vital" => if row.vital_to.is_empty() { "–" } else { {row.vital_to.join(", ")} }
        else => "{@table.cell_text(row, field)}"
      }
    }
  </data_table.Table>
  if @table.page_count > 1 { <data_table.Footer table={@table}/> }
}
