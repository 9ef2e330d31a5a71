// Passing a load's report on, to a group chat or on paper.
import icons { Icon }
import locale
import messages { translate }
import widgets/toasts
import ../../share/comparison { Totals, compare }
import ../../share/moves { moves_in }
import ../../share/sales { Sale, totals_of }
import ../../src/loads { Load }
import ../../src/materials { Family }
import ./family_report { describe }
import ./load_sales { sale_byline }
import ./loads_screen { load_title }
import ./rounding { rounding_between }
import ./units { kg, money, signed }

pub view ShareButtons(load: Load, families: [Family]) {
  <button class="ghost wide-only" on.click={Window.print()}>
    <Icon name={icons.printer}/>{translate("Print")}
  </button>
  <button
    on.click={
      if await Clipboard.write(summary(load, families)) {
        toasts.show(translate("Copied. You can paste it into your group's chat."), kind: :success)
      } else {
        toasts.show(translate("This browser didn't allow copying."), kind: :error)
      }
    }
  >
    <Icon name={icons.message_square_text}/>{translate("Copy a summary")}
  </button>
}

fn summary(load: Load, families: [Family]) -> Text {
  var text =
    "{load_title(load.id)} · {load.buyers.join(", ")} · {locale.date(load.details.sent_on)}\n"
  text.add(figures(totals_of(load.sales)))
  for sale in load.sales {
    if load.sales.size > 1 {
      text.add("\n\n{sale_byline(sale)}\n{figures(sale.totals())}")
    }

    text.add(differences(sale, families))
  }

  rounding = rounding_between(load.sales)
  if rounding != 0 { text.add("\n\n{translate("Rounding")}: {signed(rounding)}") }
  if load.unsold.is_empty() { return text }
  text.add("\n\n{translate("Unsold")}: {kg(load.unsold.sum(it => it.grams))}")
  for weight in load.unsold { text.add("\n• {weight.grade}: {kg(weight.grams)}") }
  text
}

fn figures(totals: Totals) -> Text {
  """
    {translate("Weighed in")}: {kg(totals.weighed_in)}
    {translate("Sold in grade")}: {kg(totals.in_grade)}
    {translate("Downgraded")}: {kg(totals.downgraded)} ({signed(-totals.downgrade_cost)})
    {translate("Lost")}: {kg(totals.lost)} ({signed(-totals.lost_cost)})
    {translate("Sold for")}: {money(totals.paid)}
    """
}

fn differences(sale: Sale, families: [Family]) -> Text {
  comparison = compare(sale.lines)
  var text = ""
  for move in families.flat_map(family => moves_in(comparison, family.id)) {
    if move.fate is :in_grade { continue }
    text.add("\n• {describe(move, families)}: {kg(move.grams)} ({signed(move.amount)})")
  }

  text
}
