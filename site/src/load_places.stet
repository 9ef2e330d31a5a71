// What each collection place brought to a load.
import fields
import messages { translate }
import extra/data_table { column }
import ../../src/places { Breakdown, Figures, Source }
import ./rounding { TableLines, table_lines }
import ./units { kg, money }

// The total has no `source`.
data Part { source: Source?, figures: Figures }

Part is fields.Fields

pub view ByPlace(breakdown: Breakdown) {
  live columns = [
    column("place", translate("Collection point"), cell_class: "wrap", has_data: false),
    column("sheets", translate("Sheets"), numeric: true, has_data: false),
    column("weight", translate("Weight"), numeric: true, has_data: false),
    column(
      "unsold",
      translate("Unsold"),
      hidden: breakdown.stage.is_open,
      numeric: true,
      has_data: false,
    ),
    column(
      "worth",
      translate("Worth"),
      hidden: breakdown.stage.is_open,
      numeric: true,
      has_data: false,
    ),
  ]
  live lines = table_lines(
    breakdown.rows.map(row => Part { source: row.source, figures: row.figures }),
    part => part.figures.worth,
    total: Part { source: none, figures: breakdown.total },
  )
  live table = data_table.table(@lines, it => copy it.id, @columns, is_paged: false)

  if breakdown.rows.is_empty() { return }
  <section id="places" class="stack">
    <hgroup>
      <h2>{translate("By place")}</h2>
      if breakdown.rows.any(row => row.source is :other_volunteers) {
        <p>
          {translate(
            "Only your own sheets are counted by place, since other volunteers' places are private. Ask a coordinator for a place's full figures."
          )}
        </p>
      }
    </hgroup>
    <data_table.Table table={@table} label={translate("By place")} class="fitted in-pane">
      view body() {
        <TableLines table={@table} record_cell={PlaceCell} under="worth"/>
      }
    </data_table.Table>
  </section>
}

view PlaceCell(part: Part, field: Text) {
  match part.source {
    some(source) if field == "place" => <span class="place">{source_name(source)}</span>
    some(_) => "{figure(part.figures, field)}"
    none if field == "place" => <strong>{translate("Total")}</strong>
    none => <strong>{figure(part.figures, field)}</strong>
  }
}

fn source_name(source: Source) -> Text {
  match source {
    :place(name) => name
    :no_place => translate("No place given")
    :other_volunteers => translate("Other volunteers' sheets")
  }
}

fn figure(figures: Figures, field: Str) -> Text {
  match field {
    "sheets" => "{figures.sheet_count}"
    "weight" => kg(figures.grams)
    "unsold" => kg(figures.unsold_grams)
    else => money(figures.worth)
  }
}
