// What the scenes share. A scene starts on Monday, March 1, 2027, at 16:00 in Jakarta.
import calls { Edit, ExportCall, Seen }
import test_tabs { BrowserTab, css }
import time
import server/scenarios { TestClient }
import ../share/values { Kilograms, Name, Place, Price, Thousandths }
import ./account { signed_in }
import ./bundling
import ./checking
import ./loads { Details, Entry, Load }
import ./materials { GradeDetails }
import ./people { invited }
import ./sheet_entry { FormLine, SheetForm }
import ./sheets { Sheet }
import ./weighing { Form, Job, SaleForm }

// Some grades of the usual price list.
pub const clear_bottles = 2    // Rp4,000
pub const colored_bottles = 3  // Rp2,500
pub const mixed_plastic = 4    // Rp1,500
pub const white_paper = 5      // Rp2,200
pub const cardboard = 6        // Rp1,600
pub const mixed_paper = 7      // Rp700
pub const iron = 9             // Rp4,000
pub const glass_bottles = 11   // Rp500

pub const plastic = 1
pub const paper = 2
pub const metal = 3
pub const glass = 4

// Returns Sri, who coordinates and has set up the usual price list, and the volunteers Ani and
// Budi.
pub fn new_group() -> (TestClient, TestClient, TestClient) {
  sri = signed_in("sri")
  sri.send(Server.materials.add_usual(:english))
  (sri, invited("Ani").0, invited("Budi").0)
}

// A second coordinator.
pub fn invite_dewi() -> TestClient { invited("Dewi", :coordinator).0 }

pub fn set_usual_price(coordinator: TestClient, grade_id: Int, price: Price) {
  grades = coordinator.send(Server.materials.list()).flat_map(family => family.grades)
  saved = grades.first_where(it => it.id == grade_id)?.details else panic("it isn't listed")
  change = Edit.of(saved, GradeDetails { ..saved, price })
  _ = coordinator.send(Server.materials.update_grade(grade_id, change))
}

pub fn day(text: Str) -> time.Date { time.Date.parse(text) else panic("that isn't a date") }

pub fn sheet_form(
  weights: [(Int, Thousandths)],
  place: Place = "",
  on: Str = "2027-02-27",
) -> SheetForm {
  lines = weights.map(((grade_id, weight)) => FormLine {
    grade_id,
    weight: Kilograms { grams: weight.units },
  })

  SheetForm { collected_on: day(on), place, lines, note: "" }
}

pub fn hand_in(
  volunteer: TestClient,
  weights: [(Int, Thousandths)],
  place: Place = "",
  on: Str = "2027-02-27",
) -> Int {
  volunteer.send(Server.sheet_entry.hand_in(sheet_form(weights, place, on)))
}

pub fn change_sheet(volunteer: TestClient, id: Int, weights: [(Int, Thousandths)]) {
  saved = volunteer.send(Server.sheet_entry.saved_form(id))
  _ = volunteer.send(Server.sheet_entry.update(id, Edit.of(saved, sheet_form(weights))))
}

pub fn sheet(client: TestClient, id: Int) -> Sheet { client.send(Server.sheets.one(id)).sheet }

pub fn accept(coordinator: TestClient, id: Int) {
  coordinator.send(Server.checking.accept(Seen.of(sheet(coordinator, id))))
}

pub fn details(buyer: Name = "Pak Joko", on: Str = "2027-02-28") -> Details {
  Details { buyer, sent_on: day(on), note: "" }
}

// Accepts the sheets and bundles them, and returns the load's id.
pub fn bundle(
  coordinator: TestClient,
  ids: [Int],
  buyer: Name = "Pak Joko",
  on: Str = "2027-02-28",
) -> Int {
  for id in ids { accept(coordinator, id) }
  seen = Seen.of(ids.map(id => sheet(coordinator, id)))
  coordinator.send(Server.bundling.bundle(seen, details(buyer, on)))
}

// Starts a new group, and returns Sri and Ani. Load 1 is unweighed, and has one sheet of Ani's.
pub fn with_load(
  weights: [(Int, Thousandths)],
  buyer: Name = "Pak Joko",
  on: Str = "2027-02-28",
) -> (TestClient, TestClient) {
  (sri, ani, _) = new_group()
  _ = bundle(sri, [hand_in(ani, weights)], buyer, on)
  (sri, ani)
}

pub fn load(client: TestClient, id: Int) -> Load { client.send(Server.loads.one(id)) }

pub fn history(client: TestClient, id: Int) -> List<Entry> { client.send(Server.loads.history(id)) }

pub fn edit_load(coordinator: TestClient, id: Int, typed: Details) {
  _ = coordinator.send(Server.bundling.update(id, Edit.of(load(coordinator, id).details, typed)))
}

pub fn reopen(coordinator: TestClient, id: Int) {
  coordinator.send(Server.weighing.reopen(Seen.of(load(coordinator, id))))
}

// ## Sales
// A helper for one job fails the test if the load's form has another. `prices` has one for each of
// the weights, or else the form keeps those that it opened with.

// Enters a load's first sale. It covers all that was collected or typed, unless `families` is
// given.
pub fn sell(
  coordinator: TestClient,
  id: Int,
  weights: [(Int, Thousandths)],
  prices: [Price] = [],
  families: List<Int>? = none,
) {
  var form = fill_form(coordinator, id, :first_sale, weights, prices)
  if families is some(ids) { form.typed.sales[0].family_ids = ids }
  _ = coordinator.send(form.saving())
}

pub fn add_sale(
  coordinator: TestClient,
  id: Int,
  buyer: Name,
  on: Str,
  families: List<Int>,
  weights: [(Int, Thousandths)],
  prices: [Price] = [],
) {
  form = fill_form(coordinator, id, :later_sale, weights, prices)
  _ = coordinator.send(form.sold_to(buyer, on, families).saving())
}

// Corrects some weights of a weighed load's first sale.
pub fn correct(coordinator: TestClient, id: Int, weights: [(Int, Thousandths)]) {
  _ = coordinator.send(fill_form(coordinator, id, :correction, weights).saving())
}

// Closes a reopened load.
pub fn close(coordinator: TestClient, id: Int, weights: [(Int, Thousandths)] = []) {
  _ = coordinator.send(fill_form(coordinator, id, :closing, weights).saving())
}

pub fn cancel_sale(coordinator: TestClient, id: Int, position: Int) {
  coordinator.send(Server.weighing.cancel_sale(id, Seen.of(load(coordinator, id).sales[position])))
}

// A form that hasn't been sent yet, for a scene that tampers with it or sends it in its own way.
pub data FilledForm { load_id: Int, job: Job, opened: Form, typed: Form }

pub fn fill_form(
  coordinator: TestClient,
  id: Int,
  job: Job,
  weights: [(Int, Thousandths)],
  prices: [Price] = [],
) -> FilledForm {
  offer = match job {
    :first_sale | :later_sale => coordinator.send(Server.weighing.blank_form(id))
    :correction | :closing =>
      coordinator.send(Server.weighing.saved_form(id, 1)) else panic("it has no sale")
  }

  expect offer.job == job
  var typed = copy offer.form
  for edit line in typed.lines {
    i = weights.find_where(it => it.0 == line.grade_id) else continue
    line.weight = Kilograms { grams: weights[i].1.units }
    if not prices.is_empty() { line.price = prices[i] }
  }

  if job is :first_sale {
    used = typed.lines.filter(it => it.weight is not none or it.weighed_in > 0)
    typed.sales[0].family_ids = coordinator.send(Server.materials.list())
      .filter(family => family.grades.any(grade => used.any(it => it.grade_id == grade.id)))
      .map(family => family.id)
  }

  FilledForm { load_id: id, job, opened: offer.form, typed }
}

pub fn FilledForm.sold_to(take self, buyer: Name, on: Str, family_ids: List<Int>) -> FilledForm {
  @typed.sales[0] = SaleForm { ..@typed.sales[0], buyer, sold_on: day(on), family_ids }
  self
}

// The call that the page would make.
pub fn FilledForm.saving(self) -> ExportCall<Form> {
  change = Edit.of(@opened, @typed)
  match @job {
    :first_sale | :later_sale => Server.weighing.add_sale(@load_id, @opened.sales[0], change)
    :correction | :closing => Server.weighing.save(@load_id, 1, change)
  }
}

// These two are for calls that should be refused, whatever their arguments.
pub fn blank_sale() -> SaleForm {
  SaleForm { number: 1, buyer: "Pak Joko", sold_on: day("2027-02-28"), family_ids: [] }
}

pub fn empty_form() -> Edit<Form> {
  Edit.of(Form { sales: [], lines: [] }, Form { sales: [], lines: [] })
}

// ## Reading the page

// The texts of the cells that match, joined into rows of `width`.
pub fn rows(tab: BrowserTab, cells: Str, width: Size) -> List<Text> {
  tab.texts(css(cells)).chunks(width).map(row => row.join(" | "))
}

pub fn tally(tab: BrowserTab) -> List<Text> { rows(tab, ".tally > div > *", 2) }

pub fn ends(tab: BrowserTab, within: Str = "") -> List<Text> {
  rows(tab, "{within} .ends > div > *", 3)
}

pub fn unsold(tab: BrowserTab) -> List<Text> { rows(tab, "#unsold .tally > div > *", 2) }

// The load's total, and then each sale's if it has several.
pub fn paid(tab: BrowserTab) -> List<Text> { tab.texts(css(".results .total dd")) }
