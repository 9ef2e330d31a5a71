// What the server saves. Rows are held in memory, and each change is synced to a log on disk before
// the reply is sent.
part old_loads
part proofs/rules
part rules
part true_loads

import time
import server/members
import server/private_rows { Private }
import server/saved_state
import server/store
import ../share/comparison { Line, compare }
import ../share/sales { LoadStage, Sale }
import ../share/values { Name, Note, Place, Price }
import ./dates
import ./roles { Role }

// Grades that a buyer might take for one another, such as clear and mixed plastic.
pub data Family { name: Name }

// `price` is only the usual one, since each sale has its own. A grade that's no longer collected is
// retired, because old sheets still name it.
pub data Grade { family_id: Int, name: Name, price: Price, is_retired: Bool = false }

pub data Weight { grade_id: Int, grams: Size }

// The part of a sheet that its volunteer writes.
pub data Collection { collected_on: time.Date, place: Place, weights: List<Weight>, note: Note }

// A sheet names its load, and not the other way round, so it can't be in two.
pub type Status = handed_in | sent_back(reason: Text) | accepted | bundled(load_id: Int)

pub fn Status.load_id(self) -> Int? {
  if self is :bundled(id) { id } else { none }
}

// `checked_by` is the coordinator who accepted the sheet or sent it back.
pub data Sheet { collection: Collection, status: Status = :handed_in, checked_by: Text? = none }

// No load or sale is dated before one of its sheets. What came in after the truck left would all be
// reported as lost.
pub fn Sheet.is_too_late_for(self, day: time.Date) -> Bool { @collection.collected_on > day }

pub data SheetIndexes { volunteer: store.Index<Text>, load: store.Index<Int> }

pub SheetIndexes is store.Indexes<Int, Private<Sheet>> {
  fn add_keys(edit self, _id: Int, row: Private<Sheet>) {
    @volunteer.add(row.owner)
    if row.read_for_index(@load).status is :bundled(load_id) { @load.add(load_id) }
  }
}

pub type Sheets = store.Table<Int, Private<Sheet>, store.InMemory, SheetIndexes>

// A load's sheets, unopened, with their ids.
pub fn rows_in_load(sheets: Sheets, load_id: Int) -> List<(Int, Private<Sheet>)> {
  // The index finds just what a search of every sheet would.
  claim identical(result, bundled_in(sheets, load_id))

  rows = sheets.all_with_key(it => it.load, load_id).to_list()
  prove rows.strictly_sorted((a, b) => a.0 < b.0)
  prove every (id, row) in rows {
    identical(sheets.row(id), some(row)) and load_of(row) == load_id
  }

  prove every id: Int {
    if load_of(sheets.row(id)) == load_id { rows.any(it => it.0 == id) }
  }

  prove bundled_in(sheets, load_id).strictly_sorted((a, b) => a.0 < b.0)
  proof same_members_sorted(rows, bundled_in(sheets, load_id), (a, b) => a.0 < b.0)
  rows
}

// `buyer` and `date` are changes to a load's own details, which are its first sale's too.
pub type Change =
  | sold(Sale)
  | corrected(was: Sale, now: Sale)
  | cancelled(Sale)
  | buyer(was: Name, now: Name)
  | date(was: time.Date, now: time.Date)
  | reopened
  | closed_again(was: List<Sale>, now: List<Sale>)

pub data Entry { change: Change, made_by: Text, made_at: Moment }

// Sheets can join and leave a load while it's open. `sales` has the last figures of each sale that
// hasn't been cancelled, and `history` begins with the first sale.
pub data Load {
  buyer: Name,
  sent_on: time.Date,
  note: Note,
  is_open: Bool = true,
  sales: List<Sale> = [],
  history: List<Entry> = [],
}
  where if sales.first() is some(first) {
    first.number == 1
      and first.buyer == buyer
      and first.sold_on == sent_on
      and Set.of(sales.map(it => it.number)).size == sales.size
  } else {
    is_open
  }

pub Load is store.Row {
  version = 2
  fn upgrade(take old: LoadV1) -> Load { old.upgraded() }
}

// The sales that count. An open load has none, even if it's been reopened.
pub fn Load.counted_sales(self) -> List<Sale> {
  if @is_open { [] } else { @sales }
}

pub fn Load.stage(self) -> LoadStage {
  if not @is_open { return :weighed }
  if @sales.is_empty() { :unweighed } else { :reopened }
}

pub fn Load.record(edit self, change: Change, tx: saved_state.Tx) {
  @history.push(Entry { change, made_by: tx.user_id, made_at: tx.now })
}

pub type State {
  // By user id. Show these to others, and not email addresses.
  pub names: store.Table<Text, Name> = store.Table(),
  pub families: store.Table<Int, Family> = store.Table(),
  pub grades: store.Table<Int, Grade> = store.Table(),

  // A sheet's owner is its volunteer. People refer to it by its id, so no id is used twice.
  pub sheets: store.Table<Int, Private<Sheet>, store.InMemory, SheetIndexes> = store.Table(),
  pub last_sheet_id: Int = 0,
  pub loads: store.Table<Int, Load> = store.Table(),
  pub last_load_id: Int = 0,
}

pub State is store.Tables

pub fn State.grade(self, id: Int) -> Grade {
  @grades.get(id) else panic("no grade is ever removed")
}

pub const database = saved_state.Database<State>.new()

// Users sign in with an email address that they've shown is theirs. Their session is in a cookie.
pub const store_options: saved_state.Options = saved_state.Options {
  members: members.Options {
    token_transport: :cookie,
    names: :confirmed_emails,
    // This lets one coordinator remove another who has left.
    top_role: Role.coordinator.rank(),
  },
}

pub State is saved_state.Stored {
  keeps_members = true
  keeps_jobs = true
  staff_role = Role.coordinator.rank()  // The lowest rank for an export that takes `Staff`.

  // This runs after every change, and nothing is saved if a rule is broken. Each `proved require`
  // also has `stet prove` show that no mutation can break that rule. The details are in rules.stet.
  fn rules(before: State, after: State, edit tx: saved_state.Tx) {
    State { names, loads, .. } = after
    is_coordinator = roles.is_coordinator(tx.role)

    only_own_name = names.all_changes(before.names, (id, _, _) => id == tx.user_id)
    tx.guard_rule("only a coordinator sets someone else's name", only_own_name or is_coordinator)

    kept_list = tx.keeps_rule(
      "only a coordinator changes the price list",
      is_coordinator or same_price_list(before, after),
    )
    proved require kept_list

    kept_grades = tx.keeps_rule("a grade stays in its family for good", grades_stay(before, after))
    proved require kept_grades

    kept_figures = tx.keeps_rule(
      "changing the price list changes no load's figures",
      same_price_list(before, after) or same_sales(before, after),
    )
    proved require kept_figures

    kept_owners = tx.keeps_rule(
      "only its volunteer writes a sheet",
      writes_own_sheets(before, after, tx.user_id, tx.role),
    )
    proved require kept_owners

    kept_checks = tx.keeps_rule(
      "a changed sheet has to be accepted again",
      changes_are_handed_in(before, after),
    )
    proved require kept_checks

    kept_decisions = tx.keeps_rule(
      "only a coordinator decides on a sheet",
      is_coordinator or decides_nothing(before, after, tx.user_id),
    )
    proved require kept_decisions

    kept_bundling =
      tx.keeps_rule("only an accepted sheet is bundled", bundles_only_accepted(before, after))
    proved require kept_bundling

    kept_bundled = tx.keeps_rule(
      "a bundled sheet can't be changed or withdrawn",
      bundled_sheets_stay(before, after, is_coordinator),
    )
    proved require kept_bundled

    kept_loads = tx.keeps_rule(
      "only a coordinator changes a load",
      is_coordinator or loads.all_changes(before.loads, (_, _, _) => false),
    )
    proved require kept_loads

    kept_weighed =
      tx.keeps_rule("no sheet joins or leaves a weighed load", weighed_loads_stay(before, after))
    proved require kept_weighed

    kept_entries = tx.keeps_rule("nothing ever leaves a history", histories_stay(before, after))
    proved require kept_entries

    kept_history = tx.keeps_rule(
      "a weighed load's changes are on record for good",
      changes_are_recorded(before, after, tx.user_id, tx.now),
    )
    proved require kept_history

    kept_others = tx.keeps_rule(
      "a change to one sale leaves the others alone",
      sales_change_singly(before, after),
    )
    proved require kept_others

    kept_receipts = tx.keeps_rule(
      "a sale's figures only change with its grades, weights or prices",
      figures_follow_receipts(before, after),
    )
    proved require kept_receipts

    kept_dates = tx.keeps_rule(
      "a load isn't weighed before it's sent",
      weighed_loads_are_sent(before, after, dates.today(tx.now)),
    )
    proved require kept_dates

    kept_sold =
      tx.keeps_rule("what the buyer paid for isn't called lost", losses_are_real(before, after))
    proved require kept_sold

    // `invariants` tests a load when its lines change. This proves that no other change, to a sheet
    // or to a grade, can leave them out of date. Only tests skip it.
    if not tx.skips_proof {
      proved require keeps_loads_true(before, after)
    }
  }

  // These are also tested on all the rows that a new release starts with.
  fn invariants(before: State, after: State, edit checks: saved_state.Checks) {
    kept_loads =
      checks.keeps_rule("a bundled sheet's load exists", sheets_have_loads(before, after))
    proved require kept_loads

    kept_weights = checks.keeps_rule(
      "a sale is compared with just what its families have on the sheets",
      sales_agree(before, after),
    )
    proved require kept_weights

    kept_apart =
      checks.keeps_rule("no family of a load is in two sales", families_stay_apart(before, after))
    proved require kept_apart
  }
}
