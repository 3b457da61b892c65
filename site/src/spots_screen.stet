// Every trouble spot that there has been, including the closed ones.
import fields
import extra/data_table
import ../../src/spot_board { SpotView }
import ./layout { Shell, search_text }
import ./spot_parts { SpotBadges, badge_texts, due_text, spot_place, spot_places, spot_title }

data SpotRow { title: Text, places: List<Text>, status: Text, words: Text, spot: SpotView }

SpotRow is fields.Fields

fn SpotRow.new(spot: SpotView) -> SpotRow {
  title = spot_title(spot)
  words = search_text([title, spot_place(spot)] + badge_texts(spot))
  SpotRow { title, places: spot_places(spot), status: due_text(spot), words, spot }
}

view SpotsScreen() at "/spots" in Shell {
  live spots = await Server.spot_board.all()
  live rows = @spots.map(spot => SpotRow(spot))
  live columns = [
    data_table.column("title", "Spot", sortable: false, also_shows: ["spot.number", "words"]),
    data_table.column("places", "Section", filter: true),
    data_table.column("spot.severity", "Severity", filter: true),
    data_table.column("spot.sightings", "Sightings", cell_class: "wide-only", searchable: false),
    data_table.column("status", "Status", sortable: false),
  ]
  live table = data_table.table(@rows, row => "{row.spot.number}", @columns)

  <title>"Trouble spots"</title>
  <header>
    <hgroup>
      <h1>"Trouble spots"</h1>
      <p>"The open ones come first, from the most urgent. The closed ones follow."</p>
    </hgroup>
  </header>
  <data_table.DataTable table={@table} label="Trouble spots" empty="No trouble has been reported.">
    view cell(row, field) {
      match field {
        "title" => <SpotLink spot={row.spot}/>
        "places" => "{spot_place(row.spot)}"
        "spot.severity" => <span class="tags"><SpotBadges spot={row.spot}/></span>
        "status" => <span class="due" class.danger={row.spot.is_overdue}>{row.status}</span>
        else => "{@table.cell_text(row, field)}"
      }
    }
  </data_table.DataTable>
}

view SpotLink(spot: SpotView) {
  <span class="tags">
    <span class="spot-number {spot.severity.name}" class.closed={spot.outcome is not none}>
      "{spot.number}"
    </span>
    <a class="row-link" href="/spots/{spot.number}">{spot_title(spot)}</a>
  </span>
}
