// Reading loads. bundling.stet and weighing.stet have a coordinator's changes to them.
import fields
import time
import server/backend { User }
import ../share/comparison { Totals }
import ../share/sales { LoadStage, Sale, totals_of }
import ../share/values { Name, Note }
import ./access { Member }
import ./account { name_of }
import ./names
import ./sheets { Sheet }
import ./state { Change, State }

pub data Details { buyer: Name, sent_on: time.Date, note: Note }

pub fn details_of(load: state.Load) -> Details {
  Details { buyer: load.buyer, sent_on: load.sent_on, note: load.note }
}

pub data Load {
  key id: Int,
  details: Details,
  buyers: List<Text>,
  collected: List<sheets.Weight>,
  sheet_count: Int,
  sheets: List<Sheet>,  // A volunteer gets only their own.
  stage: LoadStage,
  sales: List<Sale>,  // None of them counts while the load is open.
  unsold: List<sheets.Weight>,
  may_manage: Bool,
}

export query one(user: User, db: State, id: Int) -> Load { shown(db, access.member(user), id) }

pub fn shown(db: State, member: Member, id: Int) -> Load {
  load = access.load(db, member, id)
  collected = access.collected(db, member, id)
  Load {
    id,
    details: details_of(load),
    buyers: buyers_of(load),
    collected: shown_weights(db, collected),
    sheet_count: db.sheets.count_by(it => it.load, id),
    sheets: access.sheets_in_load(db, member, id).map(found => sheets.shown(db, found)),
    stage: load.stage(),
    sales: load.sales,
    unsold: shown_weights(db, unsold(db, load, collected)),
    may_manage: member.is_coordinator,
  }
}

fn buyers_of(load: state.Load) -> List<Text> {
  if load.stage() is :unweighed { return [load.buyer] }
  names.distinct(load.sales.map(sale => Text(sale.buyer)))
}

fn shown_weights(db: State, grams: Map<Int, Size>) -> List<sheets.Weight> {
  grams.map((grade_id, weight) => sheets.Weight(db, grade_id, weight)).sorted_by(it => it.grade_id)
}

// The grams of each collected grade whose family is in no sale. An open load has none.
pub fn unsold(db: State, load: state.Load, collected: Map<Int, Size>) -> Map<Int, Size> {
  claim is_unsold_part(result, collected, load, db)

  var left = copy collected
  left.retain((grade_id, _) => {
    not load.is_open and not load.sales.any(sale => sale.covers(db.grade(grade_id).family_id))
  })

  left
}

pub data Entry { change: Change, made_by: Text, made_at: Moment }

// This isn't part of a `Load`, since it only grows, and a decision sends back what was seen.
export query history(user: User, db: State, id: Int) -> List<Entry> {
  access.load(db, access.member(user), id).history.map(entry => Entry {
    change: entry.change,
    made_by: name_of(db, entry.made_by),
    made_at: entry.made_at,
  })
}

// `grams` is all that was weighed in, sold or not. An open load has no `totals`.
pub data Summary {
  key id: Int,
  buyers: List<Text>,
  sent_on: time.Date,
  grams: Int,
  unsold_grams: Int,
  totals: Totals?,
  stage: LoadStage,
}

pub Summary is fields.Fields

export query list(user: User, db: State) -> List<Summary> {
  member = access.member(user)
  access.loads(db, member).map((id, load) => summary(db, member, id, load))
}

pub fn summary(db: State, member: Member, id: Int, load: state.Load) -> Summary {
  totals = if load.is_open { none } else { some(totals_of(load.sales)) }
  collected = access.collected(db, member, id)
  Summary {
    id,
    buyers: buyers_of(load),
    sent_on: load.sent_on,
    grams: collected.values().sum(),
    unsold_grams: unsold(db, load, collected).values().sum(),
    totals,
    stage: load.stage(),
  }
}

// Names that have the same `name_key` are one buyer's, as they are in the overview.
pub data Buyer { key name_key: Text, name: Text, load_ids: List<Int> }

// Each is spelled as on their lowest-numbered load, and the one with the newest load comes first.
export query buyers(user: User, db: State) -> List<Buyer> {
  var by_key = Map<Text, Buyer>()
  for id, load in access.loads(db, access.member(user)) {
    for name in buyers_of(load) {
      name_key = names.key_of(name)
      by_key.get_or_insert(name_key, Buyer { name_key, name, load_ids: [] }).load_ids.push(id)
    }
  }

  by_key.values().sorted_by(buyer => -buyer.load_ids[buyer.load_ids.size - 1])
}

// ## For the claims

pub spec fn is_unsold_part(
  left: Map<Int, Size>,
  collected: Map<Int, Size>,
  load: state.Load,
  db: State,
) -> Bool {
  every grade_id: Int {
    is_sold = db.grades.row(grade_id) is some(grade)
      and load.sales.any(sale => sale.lines.any(line => line.family_id == grade.family_id))
    left.get(grade_id) == if load.is_open or is_sold { none } else { collected.get(grade_id) }
  }
}

// The harm would be weight that's counted twice, or not at all. Every change keeps what this
// requires of `db` (true_loads.stet and `State.invariants`).
pub proof fn every_gram_is_in_one_place(
  db: State,
  id: Int,
  load: state.Load,
  collected: Map<Int, Size>,
  unsold_grams: Map<Int, Size>,
  grade_id: Int,
) {
  spec weights = state.weights_in(db.sheets, id)
  spec grams = state.grams_of(weights, grade_id)

  require db.has_true_loads(), state.are_apart(load.sales)
  require identical(db.loads.row(id), some(load)), not load.is_open
  require access.is_tally_of(collected, weights),
    is_unsold_part(unsold_grams, collected, load, db),
    grams > 0

  claim if unsold_grams.get(grade_id) is some(left) {
    left == grams and not load.sales.any(sale => has_grade(sale, grade_id))
  } else {
    any sale in load.sales {
      sale.lines.any(line => line.grade_id == grade_id and line.weighed_in == grams)
        and sale.lines.all_distinct(line => line.grade_id)
        and load.sales.all(other => other.number == sale.number or not has_grade(other, grade_id))
    }
  }

  state.sales_are_true(db, id, load)
  prove weights.any(it => it.grade_id == grade_id and it.grams > 0)
  prove collected.get(grade_id) == grams
  prove every sale in load.sales {
    db.grades.row(grade_id) is some(grade)
      and sale.covers(grade.family_id) == has_grade(sale, grade_id)
  }
}

spec fn has_grade(sale: Sale, grade_id: Int) -> Bool {
  sale.lines.any(line => line.grade_id == grade_id)
}
