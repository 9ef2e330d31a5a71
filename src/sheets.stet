// Reading sheets. sheet_entry.stet has a volunteer's changes to them.
import calls
import fields
import text_search
import time
import extra/data_table { Query, ServerPage }
import server/backend { User }
import ./access { FoundSheet, Member }
import ./account { name_of }
import ./state { State }

pub type Stage = handed_in | sent_back | accepted | bundled

pub data Weight { key grade_id: Int, grade: Text, grams: Int }

pub fn Weight.new(db: State, grade_id: Int, grams: Int) -> Weight {
  Weight { grade_id, grade: db.grade(grade_id).name, grams }
}

// A sheet as someone saw it. A decision passes this back, and is refused if any of it has changed.
pub data Sheet {
  key id: Int,
  volunteer: Text,
  collected_on: time.Date,
  place: Text,
  note: Text,
  weights: List<Weight>,
  grams: Int,
  stage: Stage,
  load_id: Int?,
  checked_by: Text?,
  reason: Text?,  // This says why it was sent back.
}

pub Sheet is fields.Fields

pub fn shown(db: State, found: FoundSheet) -> Sheet {
  state.Sheet { collection, status, checked_by } = found.sheet
  Sheet {
    id: found.id,
    volunteer: name_of(db, found.volunteer_id),
    collected_on: collection.collected_on,
    place: collection.place,
    note: collection.note,
    weights: collection.weights.map(it => Weight(db, it.grade_id, it.grams)),
    grams: collection.weights.sum(it => it.grams),
    stage: stage_of(status),
    load_id: status.load_id(),
    checked_by: checked_by.map(id => name_of(db, id)),
    reason: if status is :sent_back(reason) { reason } else { none },
  }
}

table stage_of(status: state.Status) -> Stage {
  :handed_in    => :handed_in
  :sent_back(_) => :sent_back
  :accepted     => :accepted
  :bundled(_)   => :bundled
}

pub data OpenedSheet { sheet: Sheet, may_change: Bool, may_check: Bool }

export query one(user: User, db: State, id: Int) -> OpenedSheet {
  member = access.member(user)
  found = access.sheet(db, member, id)
  OpenedSheet {
    sheet: shown(db, found),
    may_change: access.change_refusal(member, found) is none,
    may_check: member.is_coordinator and found.sheet.status is not :bundled(_),
  }
}

// Reading a filter or an order takes time that grows with the square of its length. This leaves
// room to search for the longest name and the longest place together.
type ShortQuery = Query where it.search.size + it.filter.size + it.sort.size <= 1_000

// Sheets pile up over the years, so a phone is sent only the page that it shows.
export query list(user: User, db: State, query: Query) -> ServerPage<Sheet> {
  spec bytes = query.search.size + query.filter.size + query.sort.size
  claim succeeds == (user.role >= 1 and bytes <= 1_000)

  member = access.member(user)
  short = ShortQuery.of(query) else fail calls.invalid("That search is too long.")
  page_for(db, member, short)
}

fn page_for(db: State, member: Member, query: ShortQuery) -> ServerPage<Sheet> {
  (words, stages) = (query.search_words(), query.filter_values("stage"))
  var matching = access.sheets(db, member).map(found => shown(db, found))
  matching.retain(sheet => stages.is_empty() or stages.has(sheet.stage.name))
  matching.retain(
    sheet => words.all(
      word => text_search.contains("{sheet.id} {sheet.volunteer} {sheet.place}", word)
    )
  )

  order = query.order("-id")
  match order.field {
    "volunteer" => matching.sort_by(sheet => text_search.fold(sheet.volunteer))
    "place" => matching.sort_by(sheet => text_search.fold(sheet.place))
    "collected_on" => matching.sort_by(sheet => sheet.collected_on)
    "grams" => matching.sort_by(sheet => sheet.grams)
    "stage" => matching.sort_by(sheet => Int(sheet.stage))
    else => matching.sort_by(sheet => sheet.id)
  }

  if order.is_descending { matching.reverse() }
  query.page_of(matching)
}
