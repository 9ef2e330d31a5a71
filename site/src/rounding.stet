// The line that makes rounded amounts add up. Exact amounts always do, but those that are shown can
// be a rupiah or two from their total.
import fields
import messages { translate }
import extra/data_table
import ../../share/sales { Sale }
import ./units { signed, to_rupiah }

// What has to be shown after these amounts, for them to come to their total once all are rounded.
pub fn rounding_of(amounts: [Int]) -> Int {
  (to_rupiah(amounts.sum()) - amounts.sum(it => to_rupiah(it))) * 1_000
}

// Between a load's sales, only "Sold for" has such a line.
pub fn rounding_between(sales: [Sale]) -> Int { rounding_of(sales.map(sale => sale.totals().paid)) }

// ## In a tally

pub view RoundingLine(amount: Int) {
  <div class="muted"><dt>{translate("Rounding")}</dt><dd>{signed(amount)}</dd></div>
}

// ## In a table

// The line for rounding has no `record`. It and the total stay last, however the rest are sorted.
pub data TableLine<T> { id: Text, record: T?, rounding: Int = 0, stays_last: Bool = false }

pub TableLine<T: fields.Fields> is fields.Fields

// A line for each record, then one for rounding if their amounts need it, and then any total.
pub fn table_lines<T: Owned + Copy>(
  records: [T],
  amount_of: fn(T) -> Int,
  total: T? = none,
) -> List<TableLine<T>> {
  var lines = List.filled_by(records.size, i => TableLine<T> { id: "{i}", record: records[i] })
  rounding = rounding_of(records.map(amount_of))
  if rounding != 0 {
    lines.push(TableLine { id: "rounding", record: none, rounding, stays_last: true })
  }

  if total is not none {
    lines.push(TableLine { id: "total", record: total, stays_last: true })
  }

  lines
}

// Draws every line, where a table with no pages would draw only those in view. The rounding
// goes in the column whose field is `under`.
pub view TableLines<T: fields.Fields + Owned + Copy>(
  table: data_table.table<TableLine<T>>,
  record_cell: view(T, Text),
  under: Str,
) {
  for index, row in table.page.sorted_by(it => it.record.stays_last) key row.id {
    <data_table.TableRow table={table} index={index} row={row}>
      view cell(line, field) {
        if line.record is some(record) {
          record_cell(record, field)
        } else if field == table.visible_columns[0].field {
          <span class="muted">{translate("Rounding")}</span>
        } else if field == under {
          <span class="muted">{signed(line.rounding)}</span>
        }
      }
    </data_table.TableRow>
  }
}
