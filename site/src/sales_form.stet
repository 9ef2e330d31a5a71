// The form for a buyer's receipt. The screen that draws it says which job it has.
import calls { Edit }
import editing { Draft }
import messages { translate }
import router
import ../../share/sales { Sale }
import ../../src/loads { Load }
import ../../src/materials { Family }
import ../../src/sheets { Weight }
import ../../src/weighing { Form, Job }
import ./load_sales { sale_title }
import ./refusals { with_local_prices }
import ./sale_fields { SaleFields }
import ./typed_totals { typed_totals }
import ./units { kg, money, today }

pub view SalesForm(job: Job, load: Load, saved: Form, families: [Family], on.save: Edit<Form>) {
  // These stay as they were, so that someone else's sale can't untick what's being typed.
  var unsold = families_of(if job is :first_sale { load.collected } else { load.unsold }, families)
  var opened_on = today()

  var draft = Draft.of(saved).preset((edit new) => match job {
    :first_sale => new.sales[0].family_ids.set(@unsold)
    :later_sale => {
      new.sales[0].family_ids.set(@unsold)
      editing.enter(edit new.sales[0].buyer, "")
      new.sales[0].sold_on.set(@opened_on)
    }
    :correction | :closing => {}
  })

  // A correction gets every sale if someone reopens its load, but may only save its own.
  live numbers = saved.sales.map(it => it.number)
  var opened_for = @numbers

  live ticked = @draft.sales.flat_map(sale => sale.family_ids.value() else [])
  live sold = other_sales(job, load, @numbers).flat_map(sale => sale.family_ids())
  live correcting = load.sales.first_where(it => job is :correction and @numbers.has(it.number))
  live totals = typed_totals(@draft.lines, @ticked, families, correcting: @correcting)

  <form
    edits={edit @draft}
    key={load.id}
    on.submit={
      if not @numbers.all(it => @opened_for.has(it)) {
        fail calls.invalid(
          "This load was reopened while you were typing. Go back to it and choose “Enter the buyer's weights”, to save all of its sales together."
        )
      }

      await on.save(form) catch refusal { fail with_local_prices(refusal) }
      router.push("/loads/{load.id}")
    }
  >
    <p>
      {translate(
        "Copy each weight and price from the receipt, and check that the total matches it. If the buyer took none of a grade, enter 0 kg and keep its price."
      )}
    </p>
    for i, sale in @draft.sales {
      number = sale.number.value() else continue
      <div class="stack sale" data-sale="{number}">
        if @draft.sales.size > 1 {
          paid = typed_totals(@draft.lines, sale.family_ids.value() else [], families).paid
          <h2>"{sale_title(number)} · {money(paid)}"</h2>
        }
        <SaleFields
          sale={edit @draft.sales[i]}
          lines={edit @draft.lines}
          saved={saved.lines}
          taken={@sold + @ticked}
          families={families}
        />
      </div>
    }
    <footer class="save-bar">
      <p>{translate("Receipt total")}<output>{money(@totals.paid)}</output></p>
      <p class="wide-only">{translate("Downgraded")}<output>{kg(@totals.downgraded)}</output></p>
      <p class="wide-only">{translate("Lost")}<output>{kg(@totals.lost)}</output></p>
      <button type="button" on.click={router.push("/loads/{load.id}")}>
        {translate("Cancel")}
      </button>
      <button class="primary">{translate("Save")}</button>
    </footer>
  </form>
}

// The load's sales that aren't on the form. A new sale's number may have gone to someone else's.
fn other_sales(job: Job, load: Load, on_form: [Int]) -> List<Sale> {
  match job {
    :first_sale | :later_sale => load.sales
    :correction | :closing => load.sales.filter(sale => not on_form.has(sale.number))
  }
}

fn families_of(weights: [Weight], families: [Family]) -> List<Int> {
  families
    .filter(family => family.grades.any(grade => weights.any(it => it.grade_id == grade.id)))
    .map(family => family.id)
}
