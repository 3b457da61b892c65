// Everything that the crew has done, newest first.
import icons { Icon }
import locale
import extra/data_table { FilterOption }
import ../../src/logbook { Line }
import ./layout { Shell }
import ./radio { RadioNote }
import ./spot_parts { SeverityBadge }

const topics = [
  FilterOption { value: "trouble", label: "Trouble" },
  FilterOption { value: "patrol", label: "Patrol" },
  FilterOption { value: "setup", label: "Setup" },
]

view LogScreen() at "/log" in Shell {
  live log = await Server.logbook.latest()
  live columns = [
    data_table.column("at", "Time", width: 200),
    data_table.column("text", "What", sortable: false, cell_class: "wrap", also_shows: [
      "note", "spot_number", "severity", "acted_for",
    ]),
    data_table.column("author", "Who", filter: true, cell_class: "card-top"),
    data_table.column("topic", "Topic", options: topics, cell_class: "wide-only"),
  ]
  live table = data_table.table(@log.lines, line => line.id, @columns)

  <title>"Log"</title>
  <header>
    <hgroup>
      <h1>"Log"</h1>
      <p>
        "Nothing here is ever changed or removed."
        if @log.total > @log.lines.size {
          " These are the latest {@log.lines.size.with_commas()} entries. The download has all {@log.total.with_commas()}."
        }
      </p>
    </hgroup>
    <a class="button" href="/log.csv" download><Icon name={icons.download}/>"Download"</a>
  </header>
  <data_table.DataTable table={@table} label="Log" empty="Nothing has happened yet.">
    view cell(line, field) {
      match field {
        "at" => "{locale.date_time(line.at)}"
        "text" => <Happening line={line}/>
        else => "{@table.cell_text(line, field)}"
      }
    }
  </data_table.DataTable>
}

view Happening(line: Line) {
  <div class="happening">
    <div class="tags">
      if line.spot_number is some(number) { <a href="/spots/{number}">"Spot {number}"</a> }
      <span>{line.text}</span>
      if line.severity is some(severity) { <SeverityBadge severity={severity}/> }
    </div>
    if not line.note.is_blank() { <p class="note muted">{line.note}</p> }
    <RadioNote line={line}/>
  </div>
}
