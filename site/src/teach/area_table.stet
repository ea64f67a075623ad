// Each area's size and numbers, which a professor sees in place of the chart.
import fields
import extra/data_table
import ../../../share/areas { Area }

data Row { name: Text, area: Text, size: Int, drawn: Text, minimum: Text }

Row is fields.Fields

fn row_for(area: Area) -> Row {
  Row {
    name: area.name,
    area: areas.label(area.name),
    size: area.topic_numbers.size,
    drawn: if area.has_numbers() { "{area.drawn}" } else { "–" },
    minimum: if area.has_numbers() { "{area.minimum}" } else { "–" },
  }
}

pub view AreaTable(listed: List<Area>) {
  live columns = [
    data_table.column("area", "Area", sortable: false),
    data_table.column("size", "Topics", sortable: false, numeric: true),
    data_table.column("drawn", "Drawn", sortable: false, numeric: true),
    data_table.column("minimum", "Minimum", sortable: false, numeric: true),
  ]
  live table = data_table.table(listed.map(row_for), row => "area {row.name}", @columns)

  <data_table.Table table={@table} label="Areas" class="area-table" cards={false}/>
  if @table.page_count > 1 { <data_table.Footer table={@table}/> }
}
