// Runs generated steps on the server and on a plain model of NOTES.md. Each has to be accepted just
// when the model allows it, and leave just what the model has. The proofs stop at each mutation's
// function, so this also covers panics, the wire, the disk and the queries.
import calls { Edit, Seen }
import time
import extra/data_table { Query }
import server/scenarios { TestClient, kill, start, wait }
import ../share/comparison { Line }
import ../share/sales { LoadStage, Sale }
import ../share/values { Kilograms, LoadWeight, Name, Place, Price, SheetWeight }
import ./bundling
import ./checking
import ./helpers {
  cardboard, clear_bottles, day, details, history, load, mixed_paper, mixed_plastic, new_group,
  set_usual_price, sheet,
}
import ./loads { Details }
import ./main { play }
import ./places { Breakdown, Row, Source }
import ./results
import ./sheet_entry { FormLine, SheetForm }
import ./sheets { Stage }
import ./state { Change }
import ./to_do
import ./weighing { BuyerLine, Form, Job, Offer, SaleForm }

// Each grade's id, and its family's.
const grades: [(Int, Int); 4] = [
  (clear_bottles, 1),
  (mixed_plastic, 1),
  (cardboard, 2),
  (mixed_paper, 2),
]

// What's typed for each of those grades.
type Weights = [SheetWeight?; 4]
type Figures = [(LoadWeight, Price); 4]

// What's typed for a place. Those with the same `number` are one place, and 0 is no place.
table Spelling | typed: Place     | number: Int {
  rt_01        | "RT 01"          | 1
  squeezed     | "rt01"           | 1
  pasted       | "Rt\u{200b} 01 " | 1
  mosque       | "Masjid"         | 2
  school       | "SD 3"           | 3
  empty        | ""               | 0
  unseen       | " \u{200e}"      | 0
}

// Chooses among the sheets or the loads that there are.
type Pick = Int where 0 <= it < 12

type SheetStep = change(Weights) | withdraw | accept | send_back | take_out | add_to(Pick)

// What's typed for a sale, apart from its figures.
data Terms { buyer: Pick, date: Pick, families: Pick }

// A load has two families here, so it has at most two sales.
type LoadStep =
  | weigh(sale: Pick, terms: [Terms; 2], figures: Figures, blank: Pick)
  | weigh_again(sale: Pick, terms: Terms?)
  | add_sale(terms: Terms, figures: Figures, blank: Pick)
  | cancel(Pick)
  | edit_details(buyer: Pick, date: Pick)
  | reopen
  | unbundle

type Step =
  | hand_in(Pick, Spelling, Weights)
  | bundle(Pick, Pick)
  | on_sheet(Pick, SheetStep)
  | on_load(Pick, LoadStep)
  | reprice(Pick, Price)

type Steps = List<Step> where it.size <= 24

data PlainSheet {
  id: Int,
  volunteer: Int,
  place: Spelling,
  weights: Weights,
  stage: Stage = :handed_in,
  load_id: Int? = none,
}

data PlainLoad {
  id: Int,
  details: Details,
  is_open: Bool = true,
  sales: List<Sale> = [],
  last_sale_number: Int = 0,
  history: List<Change> = [],
}

fn PlainLoad.stage(self) -> LoadStage {
  if @last_sale_number == 0 { :unweighed } else if @is_open { :reopened } else { :weighed }
}

type Group {
  sri: TestClient,
  volunteers: List<TestClient>,
  sheets: List<PlainSheet> = [],
  loads: List<PlainLoad> = [],
  usual_prices: [Price; 4] = [4_000, 1_500, 1_600, 700],
  last_sheet_id: Int = 0,
  last_load_id: Int = 0,
}

test "the server accepts and saves just what a plain model does" (steps: Steps) with scenarios {
  set_time_limit(5m)
  play(() => {
    (sri, ani, budi) = new_group()
    var group = Group { sri, volunteers: [ani, budi] }
    for step in first_steps() { group.run(step) }
    for step in steps {
      group.run(step)
      group.expect_same()
      wait(1m)
    }

    kill()
    start([])
    group.expect_same()
  })
}

// These leave a load with two sales, an open one, a partly sold one, a reopened one with two sales,
// two accepted sheets and a new one, so that every kind of step has something to work on. They use
// the largest weights and prices that are allowed.
fn first_steps() -> List<Step> {
  most: SheetWeight = Kilograms { grams: 5_000_000 }
  weighed: LoadWeight = Kilograms { grams: 50_000_000 }
  var steps = List<Step>()
  for i in 0..8 {
    steps.push(:hand_in(i, Spelling.all[i % 7], [most, none, most, none]))
  }

  for i in 0..7 { steps.push(:on_sheet(i, :accept)) }
  steps.extend([:bundle(0, 1), :bundle(2, 2), :bundle(3, 3), :bundle(4, 4)])
  figures: Figures = [(weighed, 1_000_000); 4]
  (plastic, paper) =
    (Terms { buyer: 0, date: 0, families: 0 }, Terms { buyer: 1, date: 1, families: 1 })
  for at in [0, 2, 3] {
    steps.push(:on_load(at, :weigh(0, [plastic; 2], figures, blank: 1)))
  }

  for at in [0, 3] {
    steps.push(:on_load(at, :add_sale(paper, figures, blank: 4)))
  }

  steps.push(:on_load(3, :reopen))
  steps
}

fn Group.run(edit self, step: Step) {
  match step {
    :hand_in(pick, place, weights) => @hand_in(pick % 2, place, weights)
    :bundle(a, b) if not @sheets.is_empty() => @bundle(a % @sheets.size, b % @sheets.size)
    :on_sheet(pick, what) if not @sheets.is_empty() => @on_sheet(pick % @sheets.size, what)
    :on_load(pick, what) if not @loads.is_empty() => @on_load(pick % @loads.size, what)
    :reprice(pick, price) => {
      set_usual_price(@sri, grades[pick % 4].0, price)
      @usual_prices[pick % 4] = price
    }
    else => {}
  }
}

// Returns `is_allowed`, having checked that the server agrees. A fault doesn't count as a refusal.
fn works_if(is_allowed: Bool, reply: scenarios.Reply) -> Bool {
  expect reply.status() / 100 == if is_allowed { 2 } else { 4 }
  is_allowed
}

fn grams(weight: SheetWeight?) -> Size { weight?.grams else 0 }
fn has_any(weights: Weights) -> Bool { weights.any(it => grams(it) > 0) }

// The lines are reversed, since a caller may send them in any order.
fn form_with(place: Spelling, weights: Weights) -> SheetForm {
  lines = List.filled_by(4, i => FormLine { grade_id: grades[i].0, weight: weights[i] })
  SheetForm {
    collected_on: day("2027-02-27"),
    place: place.typed,
    lines: lines.reversed(),
    note: "Wet",
  }
}

fn Group.hand_in(edit self, volunteer: Int, place: Spelling, weights: Weights) {
  reply = @volunteers[volunteer].post_call(Server.sheet_entry.hand_in(form_with(place, weights)))
  if not works_if(has_any(weights), reply) { return }
  @last_sheet_id += 1
  @sheets.push(PlainSheet { id: @last_sheet_id, volunteer, place, weights })
}

fn Group.bundle(edit self, a: Int, b: Int) {
  chosen: List<Int> = if a == b { [a] } else { [a, b] }
  seen = Seen.of(chosen.map(at => sheet(@sri, @sheets[at].id)))
  reply = @sri.post_call(Server.bundling.bundle(seen, details()))
  if not works_if(chosen.all(at => @sheets[at].stage is :accepted), reply) { return }
  @last_load_id += 1
  @loads.push(PlainLoad { id: @last_load_id, details: details() })
  for at in chosen { @sheets[at].move_to(@last_load_id) }
}

fn PlainSheet.move_to(edit self, load_id: Int?) {
  @load_id = load_id
  @stage = if load_id is none { :accepted } else { :bundled }
}

fn Group.on_sheet(edit self, at: Int, step: SheetStep) {
  PlainSheet { id, volunteer, place, weights, stage, load_id } = copy @sheets[at]
  (owner, seen, is_free) = (copy @volunteers[volunteer], Seen.of(sheet(@sri, id)), load_id is none)
  match step {
    :change(typed) => {
      was = if is_free {
        owner.send(Server.sheet_entry.saved_form(id))
      } else {
        form_with(place, weights)
      }

      reply = owner.post_call(Server.sheet_entry.update(id, Edit.of(was, form_with(place, typed))))
      if not works_if(is_free and has_any(typed), reply) { return }
      @sheets[at].weights = typed
      if stage is :sent_back or typed.map(grams) != weights.map(grams) {
        @sheets[at].stage = :handed_in
      }
    }
    :withdraw => if works_if(is_free, owner.post_call(Server.sheet_entry.withdraw(seen))) {
      @sheets.remove(at)
    }
    :accept => if works_if(is_free, @sri.post_call(Server.checking.accept(seen))) {
      @sheets[at].stage = :accepted
    }
    :send_back => if works_if(is_free, @sri.post_call(Server.checking.send_back(seen, "No."))) {
      @sheets[at].stage = :sent_back
    }
    :take_out => {
      may_leave = @loads.any(it => it.id == load_id and it.is_open)
      if works_if(may_leave, @sri.post_call(Server.bundling.take_out(seen))) {
        @sheets[at].move_to(none)
      }
    }
    :add_to(pick) => {
      target = copy @loads[pick % @loads.size]
      reply = @sri.post_call(Server.bundling.add_sheets(target.id, Seen.of([seen.value])))
      if works_if(stage is :accepted and target.is_open, reply) { @sheets[at].move_to(target.id) }
    }
  }
}

fn Group.on_load(edit self, at: Int, step: LoadStep) {
  id = copy @loads[at].id
  match step {
    :weigh(_, terms, figures, blank) if @loads[at].sales.is_empty() =>
      @add_sale(at, terms[0], figures, blank)
    :weigh_again(_, _) if @loads[at].sales.is_empty() => {}
    :weigh(pick, terms, figures, blank) => {
      numbers = @loads[at].saved_together(pick)
      @weigh(at, List.filled_by(numbers.size, i => terms[i].form(numbers[i])), figures, blank)
    }
    :weigh_again(pick, terms) => {
      saved = @saved_form(@loads[at], @loads[at].saved_together(pick)[0])
      var figures: Figures = [(Kilograms { grams: 0 }, 0); 4]
      for line in saved.lines {
        i = grades.find_where(it => it.0 == line.grade_id) else continue
        figures[i] = (line.weight else Kilograms { grams: 0 }, line.price)
      }

      var typed = copy saved.sales
      if terms is some(it) {
        typed[0] = SaleForm { ..it.form(typed[0].number), family_ids: typed[0].family_ids }
      }

      @weigh(at, typed, figures, blank: 4)
    }
    :add_sale(terms, figures, blank) => @add_sale(at, terms, figures, blank)
    :cancel(pick) => {
      edit plain = @loads[at]
      if plain.sales.is_empty() { return }
      position = (pick + 1) % plain.sales.size
      reply = @sri.post_call(Server.weighing.cancel_sale(id, Seen.of(plain.sales[position])))
      if works_if(position > 0, reply) {
        plain.history.push(:cancelled(plain.sales.remove(position)))
      }
    }
    :edit_details(buyer, date) => @edit_details(at, buyer, date)
    :reopen => {
      @sri.send(Server.weighing.reopen(Seen.of(load(@sri, id))))
      if not @loads[at].is_open { @loads[at].history.push(:reopened) }
      @loads[at].is_open = true
    }
    :unbundle => {
      reply = @sri.post_call(Server.bundling.unbundle(Seen.of(load(@sri, id))))
      if not works_if(@loads[at].sales.is_empty(), reply) { return }
      @loads.remove(at)
      for edit it in @sheets {
        if it.load_id == id { it.move_to(none) }
      }
    }
  }
}

fn today() -> time.Date { day("2027-03-01") }

fn Group.edit_details(edit self, at: Int, buyer: Int, date: Int) {
  PlainLoad { id, details: was, is_open, sales, .. } = copy @loads[at]
  buyers: List<Name> = ["Pak Joko", "UD Maju"]
  dates: [Str; 3] = ["2027-02-28", "2027-03-01", "2027-03-02"]
  typed = Details {
    ..details(buyers[buyer % 2], dates[date % 3]),
    note: if buyer < 6 { "" } else { "Wet" },
  }

  reply = @sri.post_call(Server.bundling.update(id, Edit.of(was, typed)))
  if not works_if(is_open or typed.sent_on <= today(), reply) { return }
  edit plain = @loads[at]
  plain.details = typed
  if sales.is_empty() { return }
  (plain.sales[0].buyer, plain.sales[0].sold_on) = (typed.buyer, typed.sent_on)
  if typed.buyer != was.buyer { plain.history.push(:buyer(was.buyer, typed.buyer)) }
  if typed.sent_on != was.sent_on { plain.history.push(:date(was.sent_on, typed.sent_on)) }
}

// The grams of each grade on a load's sheets.
fn Group.collected(self, load_id: Int) -> List<Int> {
  List.filled_by(
    4,
    i => @sheets.filter(it => it.load_id == load_id).sum(it => grams(it.weights[i])),
  )
}

// Most of these are valid. The sheets are all from February 27.
fn Terms.form(self, number: Int) -> SaleForm {
  buyers: List<Name> = ["Pak Joko", "UD Maju"]
  dates: [Str; 3] = ["2027-02-28", "2027-03-01", "2027-02-27"]
  ticks: List<List<Int>> = [[1], [2], [1], [2], [2, 1]]
  SaleForm {
    number,
    buyer: buyers[@buyer % 2],
    sold_on: day(match @date {
      10 => "2027-02-26"
      11 => "2027-03-02"
      else => dates[@date % 3]
    }),
    family_ids: if @families == 11 { [] } else { ticks[@families % 5] },
  }
}

// The numbers of the sales that one form has.
fn PlainLoad.saved_together(self, pick: Int) -> List<Int> {
  if @is_open { @sales.map(it => it.number) } else { [@sales[pick % @sales.size].number] }
}

// If `blank` is a grade's position, that weight isn't filled in.
fn typed_lines(figures: Figures, blank: Int) -> List<BuyerLine> {
  lines = List.filled_by(4, i => BuyerLine {
    grade_id: grades[i].0,
    weighed_in: 1,
    weight: if i == blank { none } else { figures[i].0 },
    price: figures[i].1,
  })

  lines.reversed()
}

// Returns none if the sale should be refused, whatever other sales there are.
fn Group.sale_from(self, plain: PlainLoad, typed: SaleForm, figures: Figures, blank: Int) -> Sale? {
  collected = @collected(plain.id)
  if collected.sum() == 0 or not (day("2027-02-27") <= typed.sold_on <= today()) { return none }
  var lines = List<Line>()
  for i, (weight, price) in figures {
    ((grade_id, family_id), usual_price) = (grades[i], copy @usual_prices[i])
    if not typed.family_ids.has(family_id) { continue }
    if i == blank and collected[i] > 0 { return none }
    weighed_out: Size = if i == blank { 0 } else { weight.grams }
    if collected[i] + weighed_out > 0 {
      lines.push(Line {
        grade_id,
        family_id,
        price,
        usual_price,
        weighed_in: Size(collected[i]),
        weighed_out,
      })
    }
  }

  // A correction that leaves the grades, weights and prices alone keeps all of its figures.
  for was in plain.sales {
    if not plain.is_open and was.number == typed.number and receipt(was.lines) == receipt(lines) {
      return Sale { ..was, buyer: typed.buyer, sold_on: typed.sold_on }
    }
  }

  is_unfair = lines.any(
    untaken => untaken.weighed_out == 0 and lines.any(it => {
      it.family_id == untaken.family_id
        and it.weighed_out > it.weighed_in
        and it.usual_price < untaken.usual_price
        and it.price > untaken.price
    })
  )

  if is_unfair or lines.is_empty() { return none }
  Sale { number: typed.number, buyer: typed.buyer, sold_on: typed.sold_on, lines }
}

fn has_family(sale: Sale, family_id: Int) -> Bool {
  sale.lines.any(it => it.family_id == family_id)
}

fn takes_from(typed: SaleForm, other: Sale) -> Bool {
  other.number != typed.number and typed.family_ids.any(id => has_family(other, id))
}

fn Group.saved_form(self, plain: PlainLoad, number: Int) -> Form {
  offer = @sri.send(Server.weighing.saved_form(plain.id, number)) else panic("it has a sale")
  expect offer.job == if plain.is_open { Job.closing } else { Job.correction }
  offer.form
}

fn Group.weigh(edit self, at: Int, typed: [SaleForm], figures: Figures, blank: Int) {
  PlainLoad { id, is_open, sales: earlier, .. } = copy @loads[at]
  saving = typed.filter_map(it => @sale_from(@loads[at], it, figures, blank))
  sales = (earlier.filter(sale => typed.all(it => it.number != sale.number)) + saving).sorted_by(
    it => it.number
  )
  is_allowed =
    saving.size == typed.size and not typed.any(it => sales.any(sale => takes_from(it, sale)))

  saved = @saved_form(@loads[at], typed[0].number)
  change = Edit.of(saved, Form { sales: typed, lines: typed_lines(figures, blank) })
  if not works_if(is_allowed, @sri.post_call(Server.weighing.save(id, typed[0].number, change))) {
    return
  }

  edit plain = @loads[at]
  if is_open {
    plain.history.push(:closed_again(earlier, sales))
  } else {
    (was, now) = (earlier.filter(it => it.number == typed[0].number)[0], saving[0])
    if was == now { return }
    plain.history.push(:corrected(was, now))
  }

  plain.close_with(sales)
}

fn PlainLoad.close_with(edit self, sales: List<Sale>) {
  (@details.buyer, @details.sent_on) = (sales[0].buyer, sales[0].sold_on)
  (@is_open, @sales) = (false, sales)
}

fn Group.add_sale(edit self, at: Int, terms: Terms, figures: Figures, blank: Int) {
  PlainLoad { id, is_open, sales, last_sale_number, .. } = copy @loads[at]
  typed = terms.form(last_sale_number + 1)
  sale = @sale_from(@loads[at], typed, figures, blank)
  is_allowed = sale is not none
    and (sales.is_empty() or not is_open)
    and not sales.any(it => takes_from(typed, it))

  // The number that's sent makes no difference.
  form = Form { sales: [terms.form(1)], lines: typed_lines(figures, blank) }
  Offer { job, form: opened } = @sri.send(Server.weighing.blank_form(id))
  expect job == if sales.is_empty() { Job.first_sale } else { Job.later_sale }
  adding = Server.weighing.add_sale(id, opened.sales[0], Edit.of(opened, form))
  if works_if(is_allowed, @sri.post_call(adding)) and sale is some(added) {
    @loads[at].close_with(sales + [added])
    @loads[at].history.push(:sold(added))
    @loads[at].last_sale_number += 1
  }
}

// The grams of each grade that no sale of a weighed load has the family of.
fn Group.unsold(self, plain: PlainLoad) -> List<Int> {
  collected = @collected(plain.id)
  List.filled_by(4, i => {
    if plain.is_open or plain.sales.any(it => has_family(it, grades[i].1)) {
      0
    } else {
      collected[i]
    }
  })
}

fn receipt(lines: [Line]) -> List<(Int, Int, Int, Int)> {
  lines.map(it => (it.grade_id, Int(it.weighed_in), Int(it.weighed_out), Int(it.price)))
}

// The grades that have some weight, by id.
fn by_grade(all_grams: [Int]) -> List<(Int, Int)> {
  List.filled_by(4, i => (grades[i].0, all_grams[i])).filter(it => it.1 > 0)
}

// A load's table of places, as this volunteer sees it, or else a coordinator.
fn Group.by_place(self, plain: PlainLoad, volunteer: Int?) -> Breakdown {
  bundled = @sheets.filter(it => it.load_id == plain.id)
  seen = bundled.filter(it => volunteer is none or it.volunteer == volunteer)
  var named = List<(Int, Row)>()
  for number in 1..=3 {
    theirs = seen.filter(it => it.place.number == number)
    first = theirs.min_by(it => it.id) else continue
    named.push((first.id, Row { source: :place(first.place.typed), figures: plain.sum_of(theirs) }))
  }

  var rows = named.sorted_by(((id, row)) => (-row.figures.grams, id)).map(it => it.1)
  for (source, theirs) in [
    (Source.no_place, seen.filter(it => it.place.number == 0)),
    (Source.other_volunteers, bundled.filter(it => not seen.has(it))),
  ] {
    if not theirs.is_empty() { rows.push(Row { source, figures: plain.sum_of(theirs) }) }
  }

  Breakdown { rows, total: plain.sum_of(bundled), stage: plain.stage() }
}

fn PlainLoad.sum_of(self, some_sheets: [PlainSheet]) -> places.Figures {
  var sum = places.Figures { sheet_count: some_sheets.size, grams: 0, unsold_grams: 0, worth: 0 }
  for i, (grade_id, family_id) in grades {
    weight = some_sheets.sum(it => grams(it.weights[i]))
    sum.grams += weight
    if @is_open { continue }
    if not @sales.any(sale => has_family(sale, family_id)) { sum.unsold_grams += weight }
    for line in @sales.flat_map(sale => sale.lines) {
      if line.grade_id == grade_id { sum.worth += weight * line.price }
    }
  }

  sum
}

fn Group.expect_same(self) {
  listed = @sri.send(Server.sheets.list(Query { page_size: 100 })).rows.sorted_by(it => it.id)
  expect listed.map(it => (it.id, it.stage, it.load_id))
    == @sheets.map(it => (it.id, it.stage, it.load_id))
  for i, found in listed {
    expect found.weights.map(it => (it.grade_id, it.grams))
      == by_grade(@sheets[i].weights.map(it => Int(grams(it))))
    expect found.volunteer == ["Ani", "Budi"][@sheets[i].volunteer]
      and found.place == @sheets[i].place.typed
      and found.note == "Wet"
  }

  // A volunteer asks for the loads, since they have to get the figures of sheets that they can't
  // see.
  ani = @volunteers[0]
  expect ani.send(Server.loads.list()).map(it => (it.id, it.stage, it.grams, it.unsold_grams))
    == @loads.map(it => (it.id, it.stage(), @collected(it.id).sum(), @unsold(it).sum()))
  expect @sri.send(Server.to_do.mine()).to_sell.map(it => it.id)
    == @loads.filter(it => @unsold(it).sum() > 0).map(it => it.id)
  for plain in @loads {
    found = load(ani, plain.id)
    expect found.collected.map(it => (it.grade_id, it.grams)) == by_grade(@collected(plain.id))
    expect found.stage == plain.stage() and found.sales == plain.sales
    expect found.details == plain.details
    expect found.unsold.map(it => (it.grade_id, it.grams)) == by_grade(@unsold(plain))
    expect history(ani, plain.id).map(it => it.change) == plain.history
    expect @sri.send(Server.places.in_load(plain.id)) == @by_place(plain, volunteer: none)
    expect ani.send(Server.places.in_load(plain.id)) == @by_place(plain, volunteer: 0)
  }

  sold = @loads.filter(it => not it.is_open).flat_map(it => it.sales).flat_map(it => it.lines)
  totals = ani.send(Server.results.over(:all_time)).totals
  expect totals.weighed_in == sold.sum(it => it.weighed_in)
  expect totals.paid == sold.sum(it => it.weighed_out * it.price)

  // Every gram of a weighed load is on the overview once.
  unsold = ani.send(Server.results.unsold()).sum(family => family.loads.sum(it => it.grams))
  expect totals.in_grade + totals.downgraded + totals.lost + unsold
    == @loads.filter(it => not it.is_open).sum(it => @collected(it.id).sum())
}
