// The sales of a load.
import locale
import messages { translate }
import ../../share/sales { Sale }
import ../../src/loads { Load }
import ../../src/materials { Family }

table Say             | text: Literal? {
  title(number: Text) | `Sale {number}`
  correct(sale: Text) | `Correct {sale}`
}

Say is translated

pub fn sale_title(number: Int) -> Text { say(:title("{number}")) }

// Which sale it is, to whom and when.
pub fn sale_byline(sale: Sale) -> Text {
  "{sale_title(sale.number)} · {sale.buyer} · {locale.date(sale.sold_on)}"
}

pub fn family_names(sale: Sale, families: [Family]) -> Text {
  families.filter(family => sale.covers(family.id)).map(family => copy family.name).join(", ")
}

pub view SaleHeader(load: Load, sale: Sale, families: [Family]) {
  <header>
    <hgroup><h2>{sale_byline(sale)}</h2><p>{family_names(sale, families)}</p></hgroup>
    if load.may_manage and not load.is_open {
      <a
        class="button ghost small"
        href="/loads/{load.id}/weigh?sale={sale.number}"
        aria-label={say(:correct(sale_title(sale.number)))}
      >
        {translate("Correct")}
      </a>
    }
  </header>
}
