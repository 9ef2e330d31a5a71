// What the scenes share. A scene starts on Monday, March 1, 2027, at 16:00 in Jakarta.
import calls { Edit, ExportCall, Seen }
import test_tabs { BrowserTab, css }
import time
import server/scenarios { TestClient }
import ../share/values { Kilograms, Name, Place, Price, Thousandths }
import ./account { signed_in }
import ./bundling
import ./checking
import ./loads { Details, Entry, Load }
import ./materials { GradeDetails }
import ./people { invited }
import ./sheet_entry { FormLine, SheetForm }
import ./sheets { Sheet }
import ./weighing { Form, SaleForm }

// Some grades of the usual price list.
pub const clear_bottles = 2    // Rp4,000
pub const colored_bottles = 3  // Rp2,500
pub const mixed_plastic = 4    // Rp1,500
pub const white_paper = 5      // Rp2,200
pub const cardboard = 6        // Rp1,600
pub const mixed_paper = 7      // Rp700
pub const iron = 9             // Rp4,000
pub const glass_bottles = 11   // Rp500

pub const plastic = 1
pub const paper = 2
pub const metal = 3
pub const glass = 4

// Returns Sri, who coordinates and has set up the usual price list, and the volunteers Ani and
// Budi.
pub fn new_group() -> (TestClient, TestClient, TestClient) {
  sri = signed_in("sri")
  sri.send(Server.materials.add_usual(:english))
  (sri, invited("Ani").0, invited("Budi").0)
}

pub fn set_usual_price(coordinator: TestClient, grade_id: Int, price: Price) {
  grades = coordinator.send(Server.materials.list()).flat_map(family => family.grades)
  saved = grades.first_where(it => it.id == grade_id)?.details else panic("it isn't listed")
  change = Edit.of(saved, GradeDetails { ..saved, price })
  _ = coordinator.send(Server.materials.update_grade(grade_id, change))
}

pub fn day(text: Str) -> time.Date { time.Date.parse(text) else panic("that isn't a date") }

pub fn sheet_form(
  weights: [(Int, Thousandths)],
  place: Place = "",
  on: Str = "2027-02-27",
) -> SheetForm {
  lines = weights.map(((grade_id, weight)) => FormLine {
    grade_id,
    weight: Kilograms { grams: weight.units },
  })

  SheetForm { collected_on: day(on), place, lines, note: "" }
}

pub fn hand_in(
  volunteer: TestClient,
  weights: [(Int, Thousandths)],
  place: Place = "",
  on: Str = "2027-02-27",
) -> Int {
  volunteer.send(Server.sheet_entry.hand_in(sheet_form(weights, place, on)))
}

pub fn change_sheet(volunteer: TestClient, id: Int, weights: [(Int, Thousandths)]) {
  saved = volunteer.send(Server.sheet_entry.saved_form(id))
  _ = volunteer.send(Server.sheet_entry.update(id, Edit.of(saved, sheet_form(weights))))
}

pub fn sheet(client: TestClient, id: Int) -> Sheet { client.send(Server.sheets.one(id)).sheet }

pub fn accept(coordinator: TestClient, id: Int) {
  coordinator.send(Server.checking.accept(Seen.of(sheet(coordinator, id))))
}

pub fn details(buyer: Name = "Pak Joko", on: Str = "2027-02-28") -> Details {
  Details { buyer, sent_on: day(on), note: "" }
}

// Accepts the sheets and bundles them, and returns the load's id.
pub fn bundle(
  coordinator: TestClient,
  ids: [Int],
  buyer: Name = "Pak Joko",
  on: Str = "2027-02-28",
) -> Int {
  for id in ids { accept(coordinator, id) }
  seen = Seen.of(ids.map(id => sheet(coordinator, id)))
  coordinator.send(Server.bundling.bundle(seen, details(buyer, on)))
}

pub fn load(client: TestClient, id: Int) -> Load { client.send(Server.loads.one(id)) }

pub fn history(client: TestClient, id: Int) -> List<Entry> { client.send(Server.loads.history(id)) }

pub fn edit_load(coordinator: TestClient, id: Int, typed: Details) {
  _ = coordinator.send(Server.bundling.update(id, Edit.of(load(coordinator, id).details, typed)))
}

pub fn reopen(coordinator: TestClient, id: Int) {
  coordinator.send(Server.weighing.reopen(Seen.of(load(coordinator, id))))
}

// Types in these weights, and ticks their families. A new sale also gets every collected one.
pub fn with_weights(
  coordinator: TestClient,
  take form: Form,
  weights: [(Int, Thousandths)],
) -> Form {
  for edit line in form.lines {
    (_, weight) = weights.first_where(it => it.0 == line.grade_id) else continue
    line.weight = Kilograms { grams: weight.units }
  }

  is_new = form.sales[0].family_ids.is_empty()
  used = form.lines.filter(it => it.weight is not none or (is_new and it.weighed_in > 0))
  for family in coordinator.send(Server.materials.list()) {
    has_weight = family.grades.any(grade => used.any(it => it.grade_id == grade.id))
    if has_weight and not form.sales.any(it => it.family_ids.has(family.id)) {
      form.sales[0].family_ids.push(family.id)
    }
  }

  form
}

// The form for a load's first sale, which is blank if it has none yet.
pub fn first_form(coordinator: TestClient, id: Int) -> Form {
  saved = coordinator.send(Server.weighing.saved_form(id, 1))
  (saved else coordinator.send(Server.weighing.blank_form(id))).form
}

// The call that the page makes to save a form. Only a blank one opens with no family ticked.
pub fn saving(id: Int, opened: Form, typed: Form) -> ExportCall<Form> {
  (first, change) = (opened.sales[0], Edit.of(opened, typed))
  if first.family_ids.is_empty() { return Server.weighing.add_sale(id, first, change) }
  Server.weighing.save(id, first.number, change)
}

// A save of the first sale's form, with these weights typed in. Only `families` are ticked, if
// they're given.
pub fn buyer_weights(
  coordinator: TestClient,
  id: Int,
  weights: [(Int, Thousandths)],
  families: List<Int>? = none,
) -> ExportCall<Form> {
  saved = first_form(coordinator, id)
  var typed = with_weights(coordinator, saved, weights)
  if families is some(ids) { typed.sales[0].family_ids = ids }
  saving(id, saved, typed)
}

pub fn weigh(
  coordinator: TestClient,
  id: Int,
  weights: [(Int, Thousandths)],
  families: List<Int>? = none,
) {
  _ = coordinator.send(buyer_weights(coordinator, id, weights, families))
}

// Like `weigh`, with a price for each grade.
pub fn sell(
  coordinator: TestClient,
  id: Int,
  figures: [(Int, Thousandths, Price)],
  families: List<Int>? = none,
) {
  saved = first_form(coordinator, id)
  var typed = with_figures(coordinator, saved, figures)
  if families is some(ids) { typed.sales[0].family_ids = ids }
  _ = coordinator.send(saving(id, saved, typed))
}

fn with_figures(coordinator: TestClient, form: Form, figures: [(Int, Thousandths, Price)]) -> Form {
  var typed = with_weights(coordinator, form, figures.map(it => (it.0, it.1)))
  for edit line in typed.lines {
    if figures.first_where(it => it.0 == line.grade_id) is some((_, _, price)) {
      line.price = price
    }
  }

  typed
}

// A save of another sale of a load.
pub fn new_sale(
  coordinator: TestClient,
  id: Int,
  buyer: Name,
  on: Str,
  family_ids: List<Int>,
  figures: [(Int, Thousandths, Price)],
) -> ExportCall<Form> {
  blank = coordinator.send(Server.weighing.blank_form(id)).form
  sale = SaleForm { ..blank.sales[0], buyer, sold_on: day(on), family_ids }
  saving(id, blank, Form { ..with_figures(coordinator, blank, figures), sales: [sale] })
}

pub fn add_sale(
  coordinator: TestClient,
  id: Int,
  buyer: Name,
  on: Str,
  family_ids: List<Int>,
  figures: [(Int, Thousandths, Price)],
) {
  _ = coordinator.send(new_sale(coordinator, id, buyer, on, family_ids, figures))
}

pub fn blank_sale() -> SaleForm {
  SaleForm { number: 1, buyer: "Pak Joko", sold_on: day("2027-02-28"), family_ids: [] }
}

pub fn empty_form() -> Edit<Form> {
  Edit.of(Form { sales: [], lines: [] }, Form { sales: [], lines: [] })
}

// ## Reading the page

// The texts of the cells that match, joined into rows of `width`.
pub fn rows(tab: BrowserTab, cells: Str, width: Size) -> List<Text> {
  tab.texts(css(cells)).chunks(width).map(row => row.join(" | "))
}

pub fn tally(tab: BrowserTab) -> List<Text> { rows(tab, ".tally > div > *", 2) }

pub fn ends(tab: BrowserTab, within: Str = "") -> List<Text> {
  rows(tab, "{within} .ends > div > *", 3)
}
