// What a volunteer does: handing in a sheet, changing it and withdrawing it.
import calls { Edit, Seen }
import time
import server/backend { Now, User }
import server/private_rows { Private }
import ../share/values { Kilograms, Note, Place, SheetWeight }
import ./access
import ./dates
import ./materials
import ./sheets { Sheet }
import ./state { Collection, State, Weight }

pub data FormLine { key grade_id: Int, weight: SheetWeight? }

// Like a paper sheet, this has a line for every grade, and most are left blank.
pub data SheetForm { collected_on: time.Date, place: Place, lines: List<FormLine>, note: Note }

export mutation hand_in(user: User, edit db: State, now: Now, form: SheetForm) -> Int {
  claim succeeds == (user.role >= 1 and form.is_valid(old db, now))
  claim if succeeds { has_sheet(db, result, user.id, form) }
  claim if succeeds {
    db.sheets.differs_only_at((old db).sheets, result) and (old db).sheets.row(result) is none
  }

  member = access.member(user)
  collection = read_form(db, form, now)
  db.last_sheet_id += 1
  db.sheets.insert(db.last_sheet_id, Private(member.id, state.Sheet { collection }))
  db.last_sheet_id
}

export query saved_form(user: User, db: State, id: Int) -> SheetForm {
  form_for(db, access.sheet_to_change(db, access.member(user), id).sheet.collection)
}

// This hands the sheet in again, unless it's accepted and nothing on it has changed.
export mutation update(
  user: User,
  edit db: State,
  now: Now,
  id: Int,
  change: Edit<SheetForm>,
) -> SheetForm {
  // `over` returns what was typed, unless the form was opened on an older version of the sheet.
  spec row = (old db).sheets.row(id)
  claim if state.writing_of(row) is some((owner, was)) {
    if change.over(form_for(old db, was)) returns typed {
      may_change = user.role >= 1 and owner == user.id and state.load_of(row) is none
      succeeds == (may_change and typed.is_valid(old db, now))
        and (fails or has_sheet(db, id, user.id, typed))
    }
  }

  // The proofs of the store's rules need to know that nothing else changes.
  claim identical(db, State { ..old db, sheets: db.sheets })
  claim db.sheets.differs_only_at((old db).sheets, id)
  claim identical(db.sheets.row(id), row)
    or (user.role >= 1
      and row?.owner == user.id
      and state.load_of(row) is none
      and db.sheets.row(id)?.owner == user.id
      and state.status_of(db.sheets.row(id)) is some(:handed_in))

  member = access.member(user)
  saved = access.sheet_to_change(db, member, id).sheet
  collection = read_form(db, change.over(form_for(db, saved.collection)), now)
  if collection != saved.collection or saved.status is :sent_back(_) {
    db.sheets.put(id, Private(member.id, state.Sheet { collection }))
  }

  form_for(db, collection)
}

export mutation withdraw(user: User, edit db: State, seen: Seen<Sheet>) {
  found = access.sheet_to_change(db, access.member(user), seen.value.id)
  seen.check_unchanged(sheets.shown(db, found))
  db.sheets.remove(found.id)
}

fn read_form(db: State, form: SheetForm, now: Moment) -> Collection {
  claim succeeds == form.is_valid(db, now)
  claim if succeeds { form.is_saved_as(result) }

  SheetForm { collected_on, place, lines, note } = form
  dates.check_year(collected_on)
  if collected_on > dates.today(now) { fail calls.invalid("A sheet can't be dated after today.") }
  materials.check_grades(db, lines.map(line => line.grade_id))

  sorted = lines.sorted_by(it => it.grade_id)
  var weights = List<Weight>()
  for done, line in sorted {
    invariant every id: Int {
      state.grams_of(weights, id) == typed_grams(sorted[..done], id)
    }

    invariant weights.is_empty() == sorted[..done].all(it => it.grams() == 0)

    if line.weight is some(weight) and weight.grams > 0 {
      weights.push(Weight { grade_id: line.grade_id, grams: weight.grams })
    }
  }

  if weights.is_empty() { fail calls.invalid("Enter a weight for at least one grade.") }
  Collection { collected_on, place, weights, note }
}

fn form_for(db: State, collection: Collection) -> SheetForm {
  Collection { collected_on, place, weights, note } = collection
  lines = db.grades.all()
    .keys()
    .map(grade_id => FormLine { grade_id, weight: weight_of(weights, grade_id) })
  SheetForm { collected_on, place, lines, note }
}

fn weight_of(weights: [Weight], grade_id: Int) -> SheetWeight? {
  weight = try weights.first_where(it => it.grade_id == grade_id)
  some(SheetWeight.of(Kilograms { grams: weight.grams }) else panic("it was saved from a form"))
}

// ## For the claims

spec fn FormLine.grams(self) -> Int { @weight?.grams else 0 }

spec fn typed_grams(lines: [FormLine], grade_id: Int) -> Int {
  lines.sum(line => if line.grade_id == grade_id { line.grams() } else { 0 })
}

spec fn SheetForm.is_valid(self, db: State, now: Moment) -> Bool {
  @collected_on.year >= 2008
    and @collected_on <= dates.today(now)
    and @lines.all_distinct(line => line.grade_id)
    and @lines.all(line => db.grades.row(line.grade_id) is not none)
    and @lines.any(line => line.grams() > 0)
}

spec fn SheetForm.is_saved_as(self, saved: Collection) -> Bool {
  saved.collected_on == @collected_on
    and saved.place == @place
    and saved.note == @note
    and every id: Int { state.grams_of(saved.weights, id) == typed_grams(@lines, id) }
}

spec fn has_sheet(db: State, id: Int, volunteer_id: Str, form: SheetForm) -> Bool {
  state.writing_of(db.sheets.row(id)) is some((owner, saved))
    and owner == volunteer_id
    and form.is_saved_as(saved)
}
