// The sales of a load.
import calls
import locale
import messages { translate }
import widgets/dialog
import ../../share/sales { Sale }
import ../../src/loads { Load }
import ../../src/materials { Family }
import ../../src/weighing

table Say                          | text: Literal? {
  title(number: Text)              | `Sale {number}`
  correct(sale: Text)              | `Correct {sale}`
  cancel(sale: Text)               | `Cancel {sale}`
  confirm(sale: Text, buyer: Text) | `Cancel {sale}, to {buyer}?`
}

Say is translated

pub fn sale_title(number: Int) -> Text { say(:title("{number}")) }

// Which sale it is, to whom and when.
pub fn sale_byline(sale: Sale) -> Text {
  "{sale_title(sale.number)} · {sale.buyer} · {locale.date(sale.sold_on)}"
}

fn family_names(sale: Sale, families: [Family]) -> Text {
  families.filter(family => sale.covers(family.id)).map(family => copy family.name).join(", ")
}

pub view SaleHeader(load: Load, sale: Sale, families: [Family]) {
  <header>
    <hgroup><h2>{sale_byline(sale)}</h2><p>{family_names(sale, families)}</p></hgroup>
    if load.may_manage {
      <div class="row">
        <a
          class="button small"
          href="/loads/{load.id}/weigh?sale={sale.number}"
          aria-label={say(:correct(sale_title(sale.number)))}
        >
          {translate("Correct")}
        </a>
        if not sale.is_first() { <CancelButton load_id={load.id} sale={sale}/> }
      </div>
    }
  </header>
}

pub view ReopenedSales(load: Load, families: [Family]) {
  <section id="sales">
    <hgroup>
      <h2>{translate("Sales")}</h2>
      <p>{translate("None of these counts until the load is closed again.")}</p>
    </hgroup>
    <ul class="list">
      for sale in load.sales {
        <li>
          <div>{sale_byline(sale)}<small>{family_names(sale, families)}</small></div>
          if load.may_manage and not sale.is_first() {
            <CancelButton load_id={load.id} sale={sale}/>
          }
        </li>
      }
    </ul>
  </section>
}

view CancelButton(load_id: Int, sale: Sale) {
  live decision = calls.deciding_on(sale)

  <button
    class="small"
    aria-label={say(:cancel(sale_title(sale.number)))}
    on.click={
      is_sure = await dialog.confirm(
        say(:confirm(sale_title(sale.number), sale.buyer)),
        detail: translate("Its families will be unsold again. The sale stays in the history."),
        accept: translate("Cancel the sale"),
        decline: translate("Keep it"),
        is_destructive: true,
      )
      if is_sure { await Server.weighing.cancel_sale(load_id, @decision.seen) }
    }
  >
    {translate("Cancel the sale")}
  </button>
}
