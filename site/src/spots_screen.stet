// Every trouble spot that there has been, including the closed ones.
import extra/data_table
import ../../src/spot_board
import ./layout { Shell }
import ./spot_parts { SpotBadges, due_text, spot_place, spot_title }

view SpotsScreen() at "/spots" in Shell {
  live spots = await Server.spot_board.all()
  live columns = [
    data_table.column("number", "Spot", width: 90),
    data_table.column("from", "Trouble"),
    data_table.column("sections", "Section", has_data: false),
    data_table.column("severity", "Severity", filter: true),
    data_table.column("sightings", "Sightings"),
    data_table.column("status", "Status", has_data: false),
  ]
  live table = data_table.table(@spots, spot => "{spot.number}", @columns)

  <title>"Trouble spots"</title>
  <header>
    <hgroup>
      <h1>"Trouble spots"</h1>
      <p>"The open ones come first, from the most urgent. The closed ones follow."</p>
    </hgroup>
  </header>
  <data_table.DataTable
    table={@table}
    label="Trouble spots"
    empty="No trouble has been reported."
    class="all-spots"
  >
    view cell(spot, field) {
      match field {
        "number" => <span
          class="spot-number {spot.severity.name}"
          class.closed={spot.outcome is not none}
        >
          "{spot.number}"
        </span>
        "from" => <a class="row-link" href="/spots/{spot.number}">{spot_title(spot)}</a>
        "sections" => "{spot_place(spot)}"
        "severity" => <span class="tags"><SpotBadges spot={spot}/></span>
        "status" => <span class="due" class.danger={spot.is_overdue}>{due_text(spot)}</span>
        else => "{@table.cell_text(spot, field)}"
      }
    }
  </data_table.DataTable>
}
