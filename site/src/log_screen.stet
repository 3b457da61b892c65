// Everything that the crew has done, newest first.
import fields
import icons { Icon }
import locale
import extra/data_table { FilterOption, Query }
import ../../src/logbook { Line }
import ./layout { Shell, search_text }
import ./radio_note { RadioNote, radio_note }
import ./spot_parts { SeverityBadge }

const topics = [
  FilterOption { value: "trouble", label: "Trouble" },
  FilterOption { value: "patrol", label: "Patrol" },
  FilterOption { value: "setup", label: "Setup" },
]

data LogRow { line: Line, words: Text }

LogRow is fields.Fields

fn LogRow.new(line: Line) -> LogRow {
  spot = line.spot_number.map(number => "Spot {number}") else ""
  LogRow { line, words: search_text([spot, line.text, line.note, radio_note(line) else ""]) }
}

// The number in a search such as "Spot 2", whose words would also find spot 12, and 200 m in
// spot 1.
fn spot_asked_for(query: Query) -> Int? {
  ["spot", number] = query.search_words() else return none
  number.parse_digits(10)
}

view LogScreen() at "/log" in Shell {
  live log = await Server.logbook.latest()
  var query = Query {}
  live spot_number = spot_asked_for(@query)
  live rows = @log.lines
    .filter(line => @spot_number is none or line.spot_number == @spot_number)
    .map(line => LogRow(line))
  live columns = [
    data_table.column("line.at", "Time", width: 200),
    data_table.column("line.text", "What", sortable: false, cell_class: "wrap", also_shows: [
      "words", "line.severity",
    ]),
    data_table.column("line.author", "Who", filter: true, cell_class: "card-top"),
    data_table.column("line.topic", "Topic", options: topics, cell_class: "wide-only"),
  ]
  live table =
    data_table.table(@rows, row => row.line.id, @columns, @query, on.query: @query = value)

  <title>"Log"</title>
  <header>
    <hgroup>
      <h1>"Log"</h1>
      <p>
        "Nothing here is ever changed or removed."
        if @log.total > @log.lines.size {
          " These are the latest {@log.lines.size.with_commas()} entries. The download has all {@log.total.with_commas()}."
        }
      </p>
    </hgroup>
    <a class="button" href="/log.csv" download><Icon name={icons.download}/>"Download"</a>
  </header>
  <data_table.DataTable table={@table} label="Log" empty="Nothing has happened yet.">
    view cell(row, field) {
      match field {
        "line.at" => "{locale.date_time(row.line.at)}"
        "line.text" => <Happening line={row.line}/>
        else => "{@table.cell_text(row, field)}"
      }
    }
  </data_table.DataTable>
}

view Happening(line: Line) {
  <div class="happening">
    <div class="tags">
      if line.spot_number is some(number) { <a href="/spots/{number}">"Spot {number}"</a> }
      <span>{line.text}</span>
      if line.severity is some(severity) { <SeverityBadge severity={severity}/> }
    </div>
    if not line.note.is_blank() { <p class="note muted">{line.note}</p> }
    <RadioNote line={line}/>
  </div>
}
