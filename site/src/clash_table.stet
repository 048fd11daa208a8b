// Every clash in one muddy moment, with the two strikes that made it.
import fields
import extra/data_table { Query }
import ./rules/clashes { Clash }
import ./rules/tower { Time }
import ./words

data Row {
  lower: Text,
  lower_overtone: Text,
  upper: Text,
  upper_overtone: Text,
  beats: Int,
  share: F64,
}

Row is fields.Fields

fn row_of(clash: Clash, from: Time, total: Int) -> Row {
  Row {
    lower: words.strike(clash.lower.strike, from),
    lower_overtone: clash.lower.partial.label,
    upper: words.strike(clash.upper.strike, from),
    upper_overtone: clash.upper.partial.label,
    beats: clash.beats_a_second().round().to_int_clamped(),
    share: 100.0 * F64(clash.harshness()) / F64(total),
  }
}

fn id_of(row: Row) -> Text {
  "{row.lower} {row.lower_overtone} {row.upper} {row.upper_overtone}"
}

fn rows_of(listed: [Clash], from: Time) -> List<Row> {
  total = clashes.mud(listed)
  listed.map(clash => row_of(clash, from, total))
}

pub view ClashTable(listed: List<Clash>, from: Time, is_forecast: Bool = false) {
  var query = Query { page_size: 5 }

  live columns = [
    data_table.column("lower", "This strike"),
    data_table.column("lower_overtone", "with its"),
    data_table.column(
      "upper",
      if is_forecast { "would meet this strike" } else { "met this strike" },
    ),
    data_table.column("upper_overtone", "and its"),
    data_table.column("beats", "Beats a second", numeric: true),
    data_table.column("share", "Share of the mud", numeric: true),
  ]
  live table = data_table.table(
    rows_of(listed, from),
    row => id_of(row),
    @columns,
    @query,
    default_sort: "-share",
    on.query: @query = value,
  )

  label = if is_forecast { "What would clash at this moment" } else { "Clashes at this moment" }

  <data_table.Table table={@table} label={label}>
    view cell(row, field) {
      if field == "share" { "{row.share.to_fixed(1)}%" } else { "{@table.cell_text(row, field)}" }
    }
  </data_table.Table>
  <data_table.Footer table={@table}/>
}
