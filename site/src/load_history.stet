// Who entered each of a load's sales, and each change to it since the first.
import locale
import messages { translate }
import ../../share/comparison { Line, have_same_figures }
import ../../share/sales { Sale, first_sale_number }
import ../../src/loads { Entry }
import ../../src/materials { Family }
import ./family_report { grade_name }
import ./load_sales { sale_byline, sale_title }
import ./units { kg, money, rupiah, signed }

table Say                                        | text: Literal? {
  entered(name: Text)                            | `{name} entered the buyer's weights`
  corrected(name: Text)                          | `{name} made a correction`
  cancelled(name: Text)                          | `{name} cancelled a sale`
  closed(name: Text)                             | `{name} saved the buyer's weights and closed the load again`
  reopened(name: Text)                           | `{name} reopened the load`
  buyer(name: Text, was: Text, now: Text)        | `{name} changed the buyer from {was} to {now}`
  date(name: Text, was: Text, now: Text)         | `{name} changed the date from {was} to {now}`
  weighed_in(grade: Text, was: Text, now: Text)  | `{grade}, weighed in: {was} → {now}`
  weighed_out(grade: Text, was: Text, now: Text) | `{grade}, weighed out: {was} → {now}`
  price(grade: Text, was: Text, now: Text)       | `{grade}, price: {was} → {now}`
  figures(grade: Text, ours: Text, theirs: Text, price: Text) | `{grade}: {ours} in, {theirs} out, at {price}`
  added(figures: Text)                           | `Added to the sale: {figures}`
  removed(figures: Text)                         | `Taken out of the sale: {figures}`
  outcome(paid: Text, downgraded: Text, lost: Text) | `Sold for {paid}, with {downgraded} downgraded and {lost} lost`
}

Say is translated

pub view History(entries: [Entry], families: [Family]) {
  <section id="history">
    <header><h2>{translate("History")}</h2></header>
    <ul class="list">
      for i, entry in entries key i {
        <li>
          <div>
            <p>{describe(entry)}</p>
            <small>{locale.date_time(entry.made_at)}</small>
            match entry.change {
              :sold(sale) | :cancelled(sale) => <Figures sale={sale} families={families}/>
              :corrected(was, now) => <Changes was={was} now={now} families={families}/>
              :closed_again(was, now) => for j, sale in now {
                <Changes was={was[j]} now={sale} families={families}/>
              }
              :buyer(_, _) | :date(_, _) => <h3>{sale_title(first_sale_number)}</h3>
              :reopened => {}
            }
          </div>
        </li>
      }
    </ul>
  </section>
}

fn describe(entry: Entry) -> Text {
  name = entry.made_by
  match entry.change {
    :sold(_) => say(:entered(name))
    :corrected(_, _) => say(:corrected(name))
    :cancelled(_) => say(:cancelled(name))
    :buyer(was, now) => say(:buyer(name, was, now))
    :date(was, now) => say(:date(name, locale.date(was), locale.date(now)))
    :reopened => say(:reopened(name))
    :closed_again(_, _) => say(:closed(name))
  }
}

view Figures(sale: Sale, families: [Family]) {
  <h3>{sale_byline(sale)}</h3>
  for line in sale.lines key line.grade_id { <div class="muted">{figures(line, families)}</div> }
  <div class="muted">{outcome(sale)}</div>
}

view Changes(was: Sale, now: Sale, families: [Family]) {
  <h3>{sale_byline(now)}</h3>
  for change in changes(was, now, families) { <p class="muted">{change}</p> }
  <div class="muted">{outcome(now)}</div>
}

fn figures(line: Line, families: [Family]) -> Text {
  grade = grade_name(families, line.grade_id)
  say(:figures(grade, kg(line.weighed_in), kg(line.weighed_out), rupiah(line.price)))
}

fn outcome(sale: Sale) -> Text {
  totals = sale.totals()
  downgraded = "{kg(totals.downgraded)} ({signed(-totals.downgrade_cost)})"
  say(:outcome(money(totals.paid), downgraded, "{kg(totals.lost)} ({signed(-totals.lost_cost)})"))
}

fn changes(was: Sale, now: Sale, families: [Family]) -> List<Text> {
  var found = List<Text>()
  if was.buyer != now.buyer {
    found.push("{translate("Buyer")}: {was.buyer} → {now.buyer}")
  }

  if was.sold_on != now.sold_on {
    found.push("{translate("Sold on")}: {locale.date(was.sold_on)} → {locale.date(now.sold_on)}")
  }

  for line in was.lines {
    if not now.covers(line.family_id) { found.push(say(:removed(figures(line, families)))) }
  }

  for line in now.lines {
    if not was.covers(line.family_id) { found.push(say(:added(figures(line, families)))) }
  }

  earlier = was.lines.filter(line => now.covers(line.family_id))
  found + changed_lines(earlier, now.lines.filter(line => was.covers(line.family_id)), families)
}

fn changed_lines(earlier: [Line], later: [Line], families: [Family]) -> List<Text> {
  var found = List<Text>()
  for id in Set.of((earlier + later).map(line => line.grade_id)) {
    grade = grade_name(families, id)
    (was, now) =
      (earlier.first_where(it => it.grade_id == id), later.first_where(it => it.grade_id == id))

    (was_in, now_in) = (was?.weighed_in else 0, now?.weighed_in else 0)
    if was_in != now_in { found.push(say(:weighed_in(grade, kg(was_in), kg(now_in)))) }

    (was_out, now_out) = (was?.weighed_out else 0, now?.weighed_out else 0)
    if was_out != now_out {
      found.push(say(:weighed_out(grade, kg(was_out), kg(now_out))))
    }

    (was_price, now_price) =
      (was.map(it => rupiah(it.price)) else "–", now.map(it => rupiah(it.price)) else "–")
    if was_price != now_price { found.push(say(:price(grade, was_price, now_price))) }
  }

  // The same weights and prices can give new figures, if the price list has changed in between.
  ranked_as_before = later.map(line => Line {
    ..line,
    usual_price: earlier.first_where(it => it.grade_id == line.grade_id)?.usual_price
      else line.usual_price,
  })

  if not have_same_figures(ranked_as_before, later) {
    found.push(translate("Grades with the same price were ranked by that day's price list."))
  }

  found
}
