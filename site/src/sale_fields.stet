// One sale's fields: its buyer, its date, its families, and a weight and a price for each grade.
import editing { Draft }
import messages { translate }
import ../../src/materials { Family }
import ../../src/weighing { BuyerLine, SaleForm }
import ./bundling_screens { BuyerField }
import ./parts { Field }
import ./units { kg }
import ./weight_input { WeightInput }

table Say                      | text: Literal? {
  weight_of(grade: Text)       | `Buyer's weight for {grade}`
  price_of(grade: Text)        | `Price per kg for {grade}`
  sold_elsewhere(family: Text) | `{family} (in another sale)`
  weighed_in(weight: Text)     | `We weighed {weight}`
}

Say is translated

fn is_ticked(sale: Draft<SaleForm>, family: Family) -> Bool {
  (sale.family_ids.value() else []).has(family.id)
}

// `taken` has the families that are in any of the load's sales.
pub view SaleFields(
  edit sale: Draft<SaleForm>,
  edit lines: Draft<List<BuyerLine>>,
  saved: [BuyerLine],
  taken: [Int],
  families: [Family],
) {
  // A slip in a field that's no longer shown would stop the form.
  fn drop_slips(family: Family) {
    for line in saved {
      if not family.grades.any(grade => grade.id == line.grade_id) { continue }
      i = @lines.find_where(it => it.grade_id.value() == line.grade_id) else continue
      if @lines[i].value() is none { @lines[i].set(line) }
    }
  }

  <div class="columns">
    <BuyerField buyer={edit @sale.buyer}/>
    <Field label={translate("Sold on")} type="date" value={edit @sale.sold_on} required/>
  </div>
  <fieldset class="ticks">
    <legend>{translate("Families in this sale")}</legend>
    for family in families if not family.grades.is_empty() {
      is_elsewhere = taken.has(family.id) and not is_ticked(@sale, family)
      <label>
        <input
          type="checkbox"
          value={family.id}
          disabled={is_elsewhere}
          checked={edit @sale.family_ids}
          on.change={if not checked { drop_slips(family) }}
        />
        {if is_elsewhere { say(:sold_elsewhere(family.name)) } else { family.name }}
      </label>
    }
    <small>
      {translate(
        "A family that's in no sale stays unsold. If one has really vanished, tick it and enter 0 kg."
      )}
    </small>
  </fieldset>
  <div class="cards">
    for family in families if is_ticked(@sale, family) {
      <FamilyFields lines={edit @lines} saved={saved} family={family}/>
    }
  </div>
}

view FamilyFields(edit lines: Draft<List<BuyerLine>>, saved: [BuyerLine], family: Family) {
  <div class="card family" role="group" aria-label={family.name}>
    <div class="line">
      <h2>{family.name}</h2>
      <small>{translate("Buyer's weight")}</small>
      <small>{translate("Price per kg")}</small>
    </div>
    for grade in family.grades {
      i = @lines.find_where(line => line.grade_id.value() == grade.id) else continue
      <LineFields
        line={edit @lines[i]}
        saved={saved.first_where(line => line.grade_id == grade.id)}
        grade={grade.details.name}
      />
    }
  </div>
}

view LineFields(edit line: Draft<BuyerLine>, saved: BuyerLine?, grade: Str) {
  live weighed_in = @line.weighed_in.value() else 0

  <div class="line" class.muted={@weighed_in == 0}>
    <div class="grade">
      {grade}
      <small>
        {
          if @weighed_in > 0 {
            say(:weighed_in(kg(@weighed_in)))
          } else {
            translate("None collected")
          }
        }
      </small>
    </div>
    <div>
      <label class="input">
        <WeightInput
          aria-label={say(:weight_of(grade))}
          required={@weighed_in > 0}
          typed={@line.weight.text()}
          saved={saved?.weight}
          value={edit @line.weight}
        />
      </label>
    </div>
    <div>
      <label class="input">
        <span>"Rp"</span>
        <input
          aria-label={say(:price_of(grade))}
          inputmode="numeric"
          autocomplete="off"
          required
          value={edit @line.price}
        />
      </label>
    </div>
  </div>
}
