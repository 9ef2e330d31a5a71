// Passing a load's report on, to a group chat or on paper.
import icons { Icon }
import locale
import messages { translate }
import widgets/toasts
import ../../share/comparison { Line, compare }
import ../../share/moves { moves_in }
import ../../src/loads { Load }
import ../../src/materials { Family }
import ./family_report { describe }
import ./loads_screen { load_title }
import ./units { kg, money, signed }

pub view ShareButtons(load: Load, lines: [Line], families: [Family]) {
  <button class="ghost wide-only" on.click={Window.print()}>
    <Icon name={icons.printer}/>{translate("Print")}
  </button>
  <button
    on.click={
      if await Clipboard.write(summary(load, lines, families)) {
        toasts.show(translate("Copied. You can paste it into your group's chat."), kind: :success)
      } else {
        toasts.show(translate("This browser didn't allow copying."), kind: :error)
      }
    }
  >
    <Icon name={icons.message_square_text}/>{translate("Copy a summary")}
  </button>
}

fn summary(load: Load, lines: [Line], families: [Family]) -> Text {
  comparison = compare(lines)
  totals = comparison.totals()
  var text: Text = """
    {load_title(load.id)} · {load.details.buyer} · {locale.date(load.details.sent_on)}
    {translate("Weighed in")}: {kg(totals.weighed_in)}
    {translate("Sold in grade")}: {kg(totals.in_grade)}
    {translate("Downgraded")}: {kg(totals.downgraded)} ({signed(-totals.downgrade_cost)})
    {translate("Lost")}: {kg(totals.lost)} ({signed(-totals.lost_cost)})
    {translate("Sold for")}: {money(totals.paid)}
    """
  for move in families.flat_map(family => moves_in(comparison, family.id)) {
    if move.fate is :in_grade { continue }
    text.add("\n• {describe(move, families)}: {kg(move.grams)} ({signed(move.amount)})")
  }

  text
}
