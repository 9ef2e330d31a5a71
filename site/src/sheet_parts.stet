// The ways that a sheet is shown.
import locale
import messages { translate }
import extra/data_table { Column, column }
import ../../src/sheets { Sheet, Stage, Weight }
import ./units { kg }

table Say         | text: Literal? {
  title(id: Text) | `Sheet {id}`
}

Say is translated

pub fn sheet_title(id: Int) -> Text { say(:title("{id}")) }

// Who collected it, when and where.
pub fn byline(sheet: Sheet) -> Text {
  [sheet.volunteer, locale.date(sheet.collected_on), sheet.place]
    .filter(it => not it.is_blank())
    .join(" · ")
}

pub fn stage_name(stage: Stage) -> Text {
  match stage {
    :handed_in => translate("Handed in")
    :sent_back => translate("Sent back")
    :accepted => translate("Accepted")
    :bundled => translate("Bundled")
  }
}

table tone(stage: Stage) -> Literal {
  :handed_in => "warning"
  :sent_back => "danger"
  :accepted  => "success"
  :bundled   => "muted"
}

pub view StageBadge(sheet: Sheet) {
  <span class="badge {tone(sheet.stage)}">{stage_name(sheet.stage)}</span>
}

pub view Weights(weights: [Weight]) {
  <dl class="tally">
    for weight in weights {
      <div><dt>{weight.grade}</dt><dd>{kg(weight.grams)}</dd></div>
    }
    <div class="total"><dt>{translate("Total")}</dt><dd>{kg(weights.sum(it => it.grams))}</dd></div>
  </dl>
}

pub view SheetWeights(sheet: Sheet) {
  <Weights weights={sheet.weights}/>
  if not sheet.note.is_blank() { <blockquote>{sheet.note}</blockquote> }
}

// ## In a table

pub fn sheet_columns() -> List<Column> {
  [
    column("title", translate("Sheet"), has_data: false),
    column("volunteer", translate("Volunteer")),
    column("collected_on", translate("Collected on")),
    column("place", translate("Collection point")),
    column("grams", translate("Weight")),
  ]
}

pub view SheetCell(sheet: Sheet, field: Text) {
  match field {
    "title" => <a class="row-link" href="/sheets/{sheet.id}">{sheet_title(sheet.id)}</a>
    "volunteer" => "{sheet.volunteer}"
    "collected_on" => "{locale.date(sheet.collected_on)}"
    "place" => "{sheet.place}"
    "grams" => "{kg(sheet.grams)}"
    else => <StageBadge sheet={sheet}/>
  }
}
