// The things that are waiting for someone, each a link to where it's done.
import icons { Icon }
import messages { translate }
import ../../src/people
import ../../src/sheets { Sheet }
import ../../src/to_do { ToDo }
import ./loads_screen { load_title, weighing_address }
import ./sheet_parts { sheet_title }
import ./units { kg }

table Say                | text: Literal? {
  sent_back(sheet: Text) | `{sheet} was sent back`
  to_check(count: Int)   | `Check {count, plural, one {# sheet} other {# sheets}}`
  to_bundle(count: Int)  | `Bundle {count, plural, one {# sheet} other {# sheets}}`
  to_sell(weight: Text)  | `Sell the remaining {weight}`
  to_let_in(count: Int)  | `{count, plural, one {# person is} other {# people are}} waiting`
}

Say is translated

pub view ToDoList(to_do: ToDo, is_coordinator: Bool) {
  <ul class="to-do" aria-label={translate("To do")}>
    for sheet in to_do.sent_back {
      <Task
        href="/sheets/{sheet.id}"
        label={say(:sent_back(sheet_title(sheet.id)))}
        detail={sheet.reason else ""}
      >
        <Icon name={icons.undo_2}/>
      </Task>
    }
    if not to_do.to_check.is_empty() {
      <Task
        href="/sheets"
        label={say(:to_check(to_do.to_check.size))}
        detail={weight_of(to_do.to_check)}
      >
        <Icon name={icons.clipboard_check}/>
      </Task>
    }
    if not to_do.to_bundle.is_empty() {
      <Task
        href="/loads/new"
        label={say(:to_bundle(to_do.to_bundle.size))}
        detail={weight_of(to_do.to_bundle)}
      >
        <Icon name={icons.truck}/>
      </Task>
    }
    for load in to_do.to_weigh {
      <Task
        href={weighing_address(load.id, load.stage)}
        label={translate("Enter the buyer's weights")}
        detail="{load_title(load.id)} · {load.buyers.join(", ")}"
      >
        <Icon name={icons.scale}/>
      </Task>
    }
    for load in to_do.to_sell {
      <Task
        href="/loads/{load.id}/sell"
        label={say(:to_sell(kg(load.unsold_grams)))}
        detail="{load_title(load.id)} · {translate("Partly sold")}"
      >
        <Icon name={icons.warehouse}/>
      </Task>
    }
    if is_coordinator { <Newcomers/> }
  </ul>
}

fn weight_of(sheets: [Sheet]) -> Text { kg(sheets.sum(sheet => sheet.grams)) }

view Newcomers() {
  live everyone = Server.people.list()
  live waiting = (@everyone else []).filter(it => it.role is :waiting and not it.is_disabled)

  if @waiting.is_empty() { return }
  <Task
    href="/people"
    label={say(:to_let_in(@waiting.size))}
    detail={@waiting.map(it => copy it.name).join(", ")}
  >
    <Icon name={icons.user_plus}/>
  </Task>
}

view Task(label: Str, detail: Str, children: view(), ...a) {
  <li>
    <a class="card" ...>
      <span class="mark">children()</span>
      <strong>{label}</strong>
      <small>{detail}</small>
    </a>
  </li>
}
