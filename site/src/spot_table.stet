// All of a survey's spots, to sort, search and filter.
import fields
import messages
import extra/data_table { DataTable, FilterOption, column }
import ../../share/period { Period }
import ../../share/permission { Standing }
import ../../share/spot { LineSpot }
import ./standing { StandingLabel }
import ./words

table Say   | text: Literal? {
  spots     | `Spots`
  no_spots  | `There are no spots yet. List more than you need, so that one refusal doesn't break the line.`
  distance  | `Distance`
  place     | `Place`
  owner     | `Owner`
  standing  | `Standing`
  available | `Available`
}

Say is translated

data Row {
  id: Text,
  distance: Int,
  place: Text,
  owner: Text,
  standing: Standing,
  available: Text,
  note: Text,
}

Row is fields.Fields

fn Row.new(spot: LineSpot, period: Period) -> Row {
  Row {
    id: spot.id,
    distance: spot.distance,
    place: spot.place,
    owner: spot.owner_name,
    standing: spot.standing(period),
    available: words.allowed_dates(spot.answer),
    note: spot.answer?.note else "",
  }
}

pub view SpotTable(spots: List<LineSpot>, period: Period, on.open: Text) {
  live standings =
    Standing.all.map(it => FilterOption { value: it.name, label: standing.label(it) })
  live columns = [
    column("distance", say(:distance)),
    column("place", say(:place), cell_class: "wrap", also_shows: ["note"]),
    column("owner", say(:owner), filter: true),
    column("standing", say(:standing), options: @standings),
    column("available", say(:available), sortable: false, cell_class: "wrap"),
  ]
  live rows = spots.map(spot => Row(spot, period))
  live table = data_table.table(@rows, row => row.id, @columns, default_sort: "distance")

  <DataTable table={@table} label={say(:spots)} empty={say(:no_spots)}>
    view cell(row, field) {
      match field {
        "distance" => <button class="link" on.click={on.open(row.id)}>
          {words.meters(row.distance)}
        </button>
        "place" => {
          {row.place}
          if not row.note.is_blank() { <div><small class="muted"><q>{row.note}</q></small></div> }
        }
        "standing" => <StandingLabel standing={row.standing}/>
        else => "{@table.cell_text(row, field)}"
      }
    }
  </DataTable>
}
