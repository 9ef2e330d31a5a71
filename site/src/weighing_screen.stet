// Where a coordinator copies in the buyer's receipt.
import calls { CallError }
import editing { Draft }
import messages { translate }
import router
import ../../share/comparison { Line, compare }
import ../../src/loads
import ../../src/materials { Family }
import ../../src/sheets { Weight }
import ../../src/weighing { BuyerLine, SaleForm }
import ./bundling_screens { BuyerField }
import ./layout { Shell }
import ./loads_screen { load_title }
import ./parts { Field, Heading }
import ./units { kg, money, rupiah }
import ./weight_input { WeightInput }

table Say                  | text: Literal? {
  weight_of(grade: Text)   | `Buyer's weight for {grade}`
  price_of(grade: Text)    | `Price per kg for {grade}`
  weighed_in(weight: Text) | `We weighed {weight}`
}

Say is translated

view WeighingScreen(id: Int) at "/loads/{id}/weigh" in Shell {
  live load = await Server.loads.one(id)
  live saved = await Server.weighing.saved_form(id)
  live families = await Server.materials.list()
  var collected_at_first = families_of(@load.collected, @families)
  var draft = Draft.of(@saved).preset((edit new) => if @load.sales.is_empty() {
    new.sales[0].family_ids.set(@collected_at_first)
  })

  live ticked = @families.filter(family => @draft.sales.any(sale => is_ticked(sale, family)))
  live totals =
    compare(typed_lines(@draft.lines.filter_map(line => line.value()), @ticked)).totals()

  <Heading
    title={translate("The buyer's weights")}
    detail="{load_title(id)} · {@load.details.buyer}"
  />
  <form
    edits={edit @draft}
    key={id}
    on.submit={
      await Server.weighing.save(id, form) catch refusal { fail with_local_prices(refusal) }
      router.push("/loads/{id}")
    }
  >
    <p>
      {translate(
        "Copy each weight and price from the receipt, and check that the total matches it. If the buyer took none of a grade, enter 0 kg and keep its price."
      )}
    </p>
    for i, sale in @draft.sales {
      <SaleFields
        sale={edit @draft.sales[i]}
        lines={edit @draft.lines}
        saved={@saved.lines}
        families={@families}
      />
    }
    <footer class="save-bar">
      <p>{translate("Receipt total")}<output>{money(@totals.paid)}</output></p>
      <p class="wide-only">{translate("Downgraded")}<output>{kg(@totals.downgraded)}</output></p>
      <p class="wide-only">{translate("Lost")}<output>{kg(@totals.lost)}</output></p>
      <button type="button" on.click={router.push("/loads/{id}")}>{translate("Cancel")}</button>
      <button class="primary">{translate("Save")}</button>
    </footer>
  </form>
}

// A catalog can't reformat a refusal's values, and an Indonesian reads Rp4,000 as four rupiah.
fn with_local_prices(refusal: CallError) -> CallError {
  words = refusal.message.split(' ').list().map(word => {
    price = word.strip_prefix("Rp")?.replace(",", "").to_int()
    price.map(it => rupiah(it)) else Text(word)
  })

  CallError { ..refusal, message: words.join(" ") }
}

// The lines that have a weight so far. The rest are left out, so that they don't show as lost.
fn typed_lines(form: [BuyerLine], families: [Family]) -> List<Line> {
  form.filter_map(line => {
    family = try families.first_where(it => it.grades.any(grade => grade.id == line.grade_id))
    grade = try family.grades.first_where(it => it.id == line.grade_id)
    BuyerLine { grade_id, weighed_in, weight, price } = line
    some(Line {
      grade_id,
      family_id: family.id,
      price,
      usual_price: grade.details.price,
      weighed_in,
      weighed_out: (try weight).grams,
    })
  })
}

fn families_of(weights: [Weight], families: [Family]) -> List<Int> {
  families
    .filter(family => family.grades.any(grade => weights.any(it => it.grade_id == grade.id)))
    .map(family => family.id)
}

fn is_ticked(sale: Draft<SaleForm>, family: Family) -> Bool {
  (sale.family_ids.value() else []).has(family.id)
}

view SaleFields(
  edit sale: Draft<SaleForm>,
  edit lines: Draft<List<BuyerLine>>,
  saved: [BuyerLine],
  families: [Family],
) {
  // A slip in a field that's no longer shown would stop the form.
  fn drop_slips(family: Family) {
    for line in saved {
      if not family.grades.any(grade => grade.id == line.grade_id) { continue }
      i = @lines.find_where(it => it.grade_id.value() == line.grade_id) else continue
      if @lines[i].value() is none { @lines[i].set(line) }
    }
  }

  <div class="columns">
    <BuyerField buyer={edit @sale.buyer}/>
    <Field label={translate("Sold on")} type="date" value={edit @sale.sold_on} required/>
  </div>
  <fieldset class="ticks">
    <legend>{translate("Families in this sale")}</legend>
    for family in families if not family.grades.is_empty() {
      <label>
        <input
          type="checkbox"
          value={family.id}
          checked={edit @sale.family_ids}
          on.change={if not checked { drop_slips(family) }}
        />
        {family.name}
      </label>
    }
  </fieldset>
  <div class="cards">
    for family in families if is_ticked(@sale, family) {
      <FamilyFields lines={edit @lines} saved={saved} family={family}/>
    }
  </div>
}

view FamilyFields(edit lines: Draft<List<BuyerLine>>, saved: [BuyerLine], family: Family) {
  <div class="card family" role="group" aria-label={family.name}>
    <div class="line">
      <h2>{family.name}</h2>
      <small>{translate("Buyer's weight")}</small>
      <small>{translate("Price per kg")}</small>
    </div>
    for grade in family.grades {
      i = @lines.find_where(line => line.grade_id.value() == grade.id) else continue
      <LineFields
        line={edit @lines[i]}
        saved={saved.first_where(line => line.grade_id == grade.id)}
        grade={grade.details.name}
      />
    }
  </div>
}

view LineFields(edit line: Draft<BuyerLine>, saved: BuyerLine?, grade: Str) {
  live weighed_in = @line.weighed_in.value() else 0

  <div class="line" class.muted={@weighed_in == 0}>
    <div class="grade">
      {grade}
      <small>
        {
          if @weighed_in > 0 {
            say(:weighed_in(kg(@weighed_in)))
          } else {
            translate("None collected")
          }
        }
      </small>
    </div>
    <div>
      <label class="input">
        <WeightInput
          aria-label={say(:weight_of(grade))}
          required={@weighed_in > 0}
          typed={@line.weight.text()}
          saved={saved?.weight}
          value={edit @line.weight}
        />
      </label>
    </div>
    <div>
      <label class="input">
        <span>"Rp"</span>
        <input
          aria-label={say(:price_of(grade))}
          inputmode="numeric"
          autocomplete="off"
          required
          value={edit @line.price}
        />
      </label>
    </div>
  </div>
}
