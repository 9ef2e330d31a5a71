// Who entered a load's buyer's weights, and each change to it since.
import locale
import messages { translate }
import ../../share/comparison { Line, have_same_figures }
import ../../share/sales { Sale }
import ../../src/loads { Entry }
import ../../src/materials { Family }
import ./family_report { grade_name }
import ./units { kg, rupiah }

table Say                                        | text: Literal? {
  entered(name: Text)                            | `{name} entered the buyer's weights`
  corrected(name: Text)                          | `{name} made a correction`
  closed(name: Text)                             | `{name} saved the buyer's weights and closed the load again`
  reopened(name: Text)                           | `{name} reopened the load`
  buyer(name: Text, was: Text, now: Text)        | `{name} changed the buyer from {was} to {now}`
  date(name: Text, was: Text, now: Text)         | `{name} changed the date from {was} to {now}`
  weighed_in(grade: Text, was: Text, now: Text)  | `{grade}, weighed in: {was} → {now}`
  weighed_out(grade: Text, was: Text, now: Text) | `{grade}, weighed out: {was} → {now}`
  price(grade: Text, was: Text, now: Text)       | `{grade}, price: {was} → {now}`
}

Say is translated

pub view History(entries: [Entry], families: [Family]) {
  <section id="history">
    <header><h2>{translate("History")}</h2></header>
    <ul class="list">
      for i, entry in entries key i {
        <li>
          <div>
            <p>{describe(entry)}</p>
            <small>{locale.date_time(entry.made_at)}</small>
            match entry.change {
              :corrected(was, now) => <Changes was={was} now={now} families={families}/>
              :closed_again(was, now) => for j, sale in now {
                <Changes was={was[j]} now={sale} families={families}/>
              }
              else => {}
            }
          </div>
        </li>
      }
    </ul>
  </section>
}

fn describe(entry: Entry) -> Text {
  name = entry.made_by
  match entry.change {
    :sold(_) => say(:entered(name))
    :corrected(_, _) => say(:corrected(name))
    :buyer(was, now) => say(:buyer(name, was, now))
    :date(was, now) => say(:date(name, locale.date(was), locale.date(now)))
    :reopened => say(:reopened(name))
    :closed_again(_, _) => say(:closed(name))
  }
}

view Changes(was: Sale, now: Sale, families: [Family]) {
  for change in changes(was.lines, now.lines, families) { <p class="muted">{change}</p> }
}

fn changes(earlier: [Line], later: [Line], families: [Family]) -> List<Text> {
  var found = List<Text>()
  for id in Set.of((earlier + later).map(line => line.grade_id)) {
    grade = grade_name(families, id)
    (was, now) =
      (earlier.first_where(it => it.grade_id == id), later.first_where(it => it.grade_id == id))

    (was_in, now_in) = (was?.weighed_in else 0, now?.weighed_in else 0)
    if was_in != now_in { found.push(say(:weighed_in(grade, kg(was_in), kg(now_in)))) }

    (was_out, now_out) = (was?.weighed_out else 0, now?.weighed_out else 0)
    if was_out != now_out {
      found.push(say(:weighed_out(grade, kg(was_out), kg(now_out))))
    }

    if was?.price is some(old_price) and now?.price is some(price) and old_price != price {
      found.push(say(:price(grade, rupiah(old_price), rupiah(price))))
    }
  }

  // The same weights and prices can give new figures, if the price list has changed in between.
  ranked_as_before = later.map(line => Line {
    ..line,
    usual_price: earlier.first_where(it => it.grade_id == line.grade_id)?.usual_price
      else line.usual_price,
  })

  if not have_same_figures(ranked_as_before, later) {
    found.push(translate("Grades with the same price were ranked by that day's price list."))
  }

  found
}
