// What each collection place brought to a load.
import fields
import messages { translate }
import extra/data_table { column }
import ../../src/places { Breakdown, Figures, Source }
import ./units { kg, money, rounding_of, signed }

type Line = part(Source, Figures) | rounding(amount: Int) | total(Figures)

data TableLine { number: Int, line: Line }

TableLine is fields.Fields

fn lines_of(breakdown: Breakdown) -> List<TableLine> {
  var lines = breakdown.rows.map(row => Line.part(row.source, row.figures))
  rounding = rounding_of(breakdown.rows.map(row => row.figures.worth))
  if rounding != 0 { lines.push(:rounding(rounding)) }
  lines.push(:total(breakdown.total))
  List.filled_by(lines.size, number => TableLine { number, line: lines[number] })
}

pub view ByPlace(breakdown: Breakdown) {
  live columns = [
    column("place", translate("Collection point"), cell_class: "wrap", has_data: false),
    column("sheets", translate("Sheets"), numeric: true, has_data: false),
    column("weight", translate("Weight"), numeric: true, has_data: false),
    column(
      "unsold",
      translate("Unsold"),
      hidden: breakdown.stage.is_open,
      numeric: true,
      has_data: false,
    ),
    column(
      "worth",
      translate("Worth"),
      hidden: breakdown.stage.is_open,
      numeric: true,
      has_data: false,
    ),
  ]
  live table = data_table.table(lines_of(breakdown), it => "{it.number}", @columns, is_paged: false)

  if breakdown.rows.is_empty() { return }
  <section id="places" class="stack">
    <hgroup>
      <h2>{translate("By place")}</h2>
      if breakdown.rows.any(row => row.source is :other_volunteers) {
        <p>
          {translate(
            "Only your own sheets are counted by place, since other volunteers' places are private. Ask a coordinator for a place's full figures."
          )}
        </p>
      }
    </hgroup>
    <data_table.Table table={@table} label={translate("By place")} class="fitted in-pane">
      // By itself, a table with no pages only draws the rows that are in view.
      view body() {
        for index, row in @table.page key row.id {
          <data_table.TableRow table={@table} index={index} row={row} cell={PlaceCell}/>
        }
      }
    </data_table.Table>
  </section>
}

view PlaceCell(row: TableLine, field: Text) {
  match row.line {
    :part(source, _) if field == "place" => <span class="place">{source_name(source)}</span>
    :part(_, figures) => "{figure(figures, field)}"
    :rounding(amount) => match field {
      "place" => <span class="muted">{translate("Rounding")}</span>
      "worth" => <span class="muted">{signed(amount)}</span>
      else => {}
    }
    :total(_) if field == "place" => <strong>{translate("Total")}</strong>
    :total(figures) => <strong>{figure(figures, field)}</strong>
  }
}

fn source_name(source: Source) -> Text {
  match source {
    :place(name) => name
    :no_place => translate("No place given")
    :other_volunteers => translate("Other volunteers' sheets")
  }
}

fn figure(figures: Figures, field: Str) -> Text {
  match field {
    "sheets" => "{figures.sheet_count}"
    "weight" => kg(figures.grams)
    "unsold" => kg(figures.unsold_grams)
    else => money(figures.worth)
  }
}
