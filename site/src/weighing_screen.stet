// Where a coordinator copies in the buyer's receipt.
import calls { CallError, Edit }
import editing { Draft }
import messages { translate }
import router
import ../../share/comparison { Line, Totals, are_same_receipt, compare }
import ../../share/sales { Sale }
import ../../src/loads { Load }
import ../../src/materials { Family }
import ../../src/sheets { Weight }
import ../../src/weighing { BuyerLine, Form, SaleForm }
import ./bundling_screens { BuyerField }
import ./layout { Shell }
import ./load_sales { sale_title }
import ./loads_screen { load_title }
import ./parts { Field, Heading }
import ./units { kg, money, rupiah, today }
import ./weight_input { WeightInput }

table Say                      | text: Literal? {
  weight_of(grade: Text)       | `Buyer's weight for {grade}`
  price_of(grade: Text)        | `Price per kg for {grade}`
  sold_elsewhere(family: Text) | `{family} (in another sale)`
  weighed_in(weight: Text)     | `We weighed {weight}`
}

Say is translated

// A reopened load has all of its sales here, and a weighed one has the sale that's to be corrected.
view WeighingScreen(id: Int, sale: Int = 1) at "/loads/{id}/weigh" in Shell {
  live load = await Server.loads.one(id)
  live saved = await Server.weighing.saved_form(id, sale)
  live families = await Server.materials.list()

  // A first sale is entered at the address for new ones. If it stayed here, a reload would put what
  // was typed into any sale that someone else had saved meanwhile.
  task enter_as_new {
    run while @saved.sales.is_empty()

    router.replace("/loads/{id}/sell")
  }

  if @saved.sales.is_empty() { return }
  <Heading
    title={translate("The buyer's weights")}
    detail="{load_title(id)} · {@saved.sales.map(it => copy it.buyer).join(", ")}"
  />
  <SalesForm
    key={sale}
    load={@load}
    saved={@saved}
    families={@families}
    is_adding={false}
    on.save={await Server.weighing.save(id, sale, value)}
  />
}

view NewSaleScreen(id: Int) at "/loads/{id}/sell" in Shell {
  live load = await Server.loads.one(id)
  live blank = await Server.weighing.blank_form(id)
  live families = await Server.materials.list()
  var start = @blank.sales[0]

  // The form follows the load's buyer and date until they're those of someone else's sale.
  task follow_details {
    restart on @blank.sales[0]

    if @blank.sales[0].number == 1 { @start = @blank.sales[0] }
  }

  if @start.number == 1 {
    <Heading title={translate("The buyer's weights")} detail="{load_title(id)} · {@start.buyer}"/>
  } else {
    <Heading title={translate("Add a sale")} detail={load_title(id)}/>
  }
  <SalesForm
    key={id}
    load={@load}
    saved={Form { ..@blank, sales: [@start] }}
    families={@families}
    is_adding={true}
    on.save={await Server.weighing.add_sale(id, @start, value)}
  />
}

view SalesForm(load: Load, saved: Form, families: [Family], is_adding: Bool, on.save: Edit<Form>) {
  // These stay as they were, so that someone else's sale can't untick what's being typed.
  var unsold =
    families_of(if load.stage is :unweighed { load.collected } else { load.unsold }, families)
  var opened_on = today()
  var opened_for = saved.sales.map(it => it.number)
  var draft = Draft.of(saved).preset((edit new) => {
    if is_adding { new.sales[0].family_ids.set(@unsold) }
    if is_adding and saved.sales[0].number != 1 {
      editing.enter(edit new.sales[0].buyer, "")
      new.sales[0].sold_on.set(@opened_on)
    }
  })

  live ticked = @draft.sales.flat_map(sale => sale.family_ids.value() else [])
  live sold = load.sales
    .filter(sale => is_adding or not saved.sales.any(it => it.number == sale.number))
    .flat_map(sale => sale.family_ids())
  live correcting = load.sales.first_where(
    it => not is_adding and load.stage is :weighed and it.number == saved.sales[0].number
  )
  live totals = typed_totals(@draft.lines, @ticked, families, correcting: @correcting)

  <form
    edits={edit @draft}
    key={load.id}
    on.submit={
      // The form follows its load, so it gets every sale if someone reopens that.
      if not saved.sales.all(it => @opened_for.has(it.number)) {
        fail calls.invalid(
          "This load was reopened while you were typing. Go back to it and choose “Enter the buyer's weights”, to save all of its sales together."
        )
      }

      await on.save(form) catch refusal { fail with_local_prices(refusal) }
      router.push("/loads/{load.id}")
    }
  >
    <p>
      {translate(
        "Copy each weight and price from the receipt, and check that the total matches it. If the buyer took none of a grade, enter 0 kg and keep its price."
      )}
    </p>
    for i, sale in @draft.sales {
      number = sale.number.value() else continue
      <div class="stack sale" data-sale="{number}">
        if @draft.sales.size > 1 {
          paid = typed_totals(@draft.lines, sale.family_ids.value() else [], families).paid
          <h2>"{sale_title(number)} · {money(paid)}"</h2>
        }
        <SaleFields
          sale={edit @draft.sales[i]}
          lines={edit @draft.lines}
          saved={saved.lines}
          taken={@sold + @ticked}
          families={families}
        />
      </div>
    }
    <footer class="save-bar">
      <p>{translate("Receipt total")}<output>{money(@totals.paid)}</output></p>
      <p class="wide-only">{translate("Downgraded")}<output>{kg(@totals.downgraded)}</output></p>
      <p class="wide-only">{translate("Lost")}<output>{kg(@totals.lost)}</output></p>
      <button type="button" on.click={router.push("/loads/{load.id}")}>
        {translate("Cancel")}
      </button>
      <button class="primary">{translate("Save")}</button>
    </footer>
  </form>
}

// A catalog can't reformat a refusal's values, and an Indonesian reads Rp4,000 as four rupiah.
fn with_local_prices(refusal: CallError) -> CallError {
  words = refusal.message.split(' ').list().map(word => {
    price = word.strip_prefix("Rp")?.replace(",", "").to_int()
    price.map(it => rupiah(it)) else Text(word)
  })

  CallError { ..refusal, message: words.join(" ") }
}

// A sale that's being corrected keeps its figures until a grade, a weight or a price is changed.
fn typed_totals(
  form: Draft<List<BuyerLine>>,
  family_ids: [Int],
  families: [Family],
  correcting: Sale? = none,
) -> Totals {
  ticked = families.filter(family => family_ids.has(family.id))
  lines = typed_lines(form.filter_map(line => line.value()), ticked)
    .filter(line => line.weighed_in > 0 or line.weighed_out > 0)
  if correcting is some(sale) and are_same_receipt(sale.lines, lines) { return sale.totals() }
  compare(lines).totals()
}

// The lines that have a weight so far. The rest are left out, so that they don't show as lost.
fn typed_lines(form: [BuyerLine], families: [Family]) -> List<Line> {
  form.filter_map(line => {
    family = try families.first_where(it => it.grades.any(grade => grade.id == line.grade_id))
    grade = try family.grades.first_where(it => it.id == line.grade_id)
    BuyerLine { grade_id, weighed_in, weight, price } = line
    some(Line {
      grade_id,
      family_id: family.id,
      price,
      usual_price: grade.details.price,
      weighed_in,
      weighed_out: (try weight).grams,
    })
  })
}

fn families_of(weights: [Weight], families: [Family]) -> List<Int> {
  families
    .filter(family => family.grades.any(grade => weights.any(it => it.grade_id == grade.id)))
    .map(family => family.id)
}

fn is_ticked(sale: Draft<SaleForm>, family: Family) -> Bool {
  (sale.family_ids.value() else []).has(family.id)
}

// `taken` has the families that are in any of the load's sales.
view SaleFields(
  edit sale: Draft<SaleForm>,
  edit lines: Draft<List<BuyerLine>>,
  saved: [BuyerLine],
  taken: [Int],
  families: [Family],
) {
  // A slip in a field that's no longer shown would stop the form.
  fn drop_slips(family: Family) {
    for line in saved {
      if not family.grades.any(grade => grade.id == line.grade_id) { continue }
      i = @lines.find_where(it => it.grade_id.value() == line.grade_id) else continue
      if @lines[i].value() is none { @lines[i].set(line) }
    }
  }

  <div class="columns">
    <BuyerField buyer={edit @sale.buyer}/>
    <Field label={translate("Sold on")} type="date" value={edit @sale.sold_on} required/>
  </div>
  <fieldset class="ticks">
    <legend>{translate("Families in this sale")}</legend>
    for family in families if not family.grades.is_empty() {
      is_elsewhere = taken.has(family.id) and not is_ticked(@sale, family)
      <label>
        <input
          type="checkbox"
          value={family.id}
          disabled={is_elsewhere}
          checked={edit @sale.family_ids}
          on.change={if not checked { drop_slips(family) }}
        />
        {if is_elsewhere { say(:sold_elsewhere(family.name)) } else { family.name }}
      </label>
    }
    <small>
      {translate(
        "A family that's in no sale stays unsold. If one has really vanished, tick it and enter 0 kg."
      )}
    </small>
  </fieldset>
  <div class="cards">
    for family in families if is_ticked(@sale, family) {
      <FamilyFields lines={edit @lines} saved={saved} family={family}/>
    }
  </div>
}

view FamilyFields(edit lines: Draft<List<BuyerLine>>, saved: [BuyerLine], family: Family) {
  <div class="card family" role="group" aria-label={family.name}>
    <div class="line">
      <h2>{family.name}</h2>
      <small>{translate("Buyer's weight")}</small>
      <small>{translate("Price per kg")}</small>
    </div>
    for grade in family.grades {
      i = @lines.find_where(line => line.grade_id.value() == grade.id) else continue
      <LineFields
        line={edit @lines[i]}
        saved={saved.first_where(line => line.grade_id == grade.id)}
        grade={grade.details.name}
      />
    }
  </div>
}

view LineFields(edit line: Draft<BuyerLine>, saved: BuyerLine?, grade: Str) {
  live weighed_in = @line.weighed_in.value() else 0

  <div class="line" class.muted={@weighed_in == 0}>
    <div class="grade">
      {grade}
      <small>
        {
          if @weighed_in > 0 {
            say(:weighed_in(kg(@weighed_in)))
          } else {
            translate("None collected")
          }
        }
      </small>
    </div>
    <div>
      <label class="input">
        <WeightInput
          aria-label={say(:weight_of(grade))}
          required={@weighed_in > 0}
          typed={@line.weight.text()}
          saved={saved?.weight}
          value={edit @line.weight}
        />
      </label>
    </div>
    <div>
      <label class="input">
        <span>"Rp"</span>
        <input
          aria-label={say(:price_of(grade))}
          inputmode="numeric"
          autocomplete="off"
          required
          value={edit @line.price}
        />
      </label>
    </div>
  </div>
}
