// What a volunteer does: handing in a sheet, changing it and withdrawing it.
import calls { Edit, Seen }
import time
import server/backend { Now, User }
import server/private_rows { Private }
import ../share/values { Kilograms, Note, Place, SheetWeight }
import ./access
import ./dates
import ./materials
import ./sheets { Sheet }
import ./state { Collection, State, Weight }

pub data FormLine { key grade_id: Int, weight: SheetWeight? }

// Like a paper sheet, this has a line for every grade, and most are left blank.
pub data SheetForm { collected_on: time.Date, place: Place, lines: List<FormLine>, note: Note }

export mutation hand_in(user: User, edit db: State, now: Now, form: SheetForm) -> Int {
  member = access.member(user)
  collection = read_form(db, form, now)
  db.last_sheet_id += 1
  db.sheets.insert(db.last_sheet_id, Private(member.id, state.Sheet { collection }))
  db.last_sheet_id
}

export query saved_form(user: User, db: State, id: Int) -> SheetForm {
  form_for(db, access.sheet_to_change(db, access.member(user), id).sheet.collection)
}

// This hands the sheet in again, unless it's accepted and nothing on it has changed.
export mutation update(
  user: User,
  edit db: State,
  now: Now,
  id: Int,
  change: Edit<SheetForm>,
) -> SheetForm {
  member = access.member(user)
  saved = access.sheet_to_change(db, member, id).sheet
  collection = read_form(db, change.over(form_for(db, saved.collection)), now)
  if collection != saved.collection or saved.status is :sent_back(_) {
    db.sheets.put(id, Private(member.id, state.Sheet { collection }))
  }

  form_for(db, collection)
}

export mutation withdraw(user: User, edit db: State, seen: Seen<Sheet>) {
  found = access.sheet_to_change(db, access.member(user), seen.value.id)
  seen.check_unchanged(sheets.shown(db, found))
  db.sheets.remove(found.id)
}

fn read_form(db: State, form: SheetForm, now: Moment) -> Collection {
  SheetForm { collected_on, place, lines, note } = form
  dates.check_year(collected_on)
  if collected_on > dates.today(now) { fail calls.invalid("A sheet can't be dated after today.") }
  materials.check_grades(db, lines.map(line => line.grade_id))

  var weights = List<Weight>()
  for line in lines.sorted_by(it => it.grade_id) {
    if line.weight is some(weight) and weight.grams > 0 {
      weights.push(Weight { grade_id: line.grade_id, grams: weight.grams })
    }
  }

  if weights.is_empty() { fail calls.invalid("Enter a weight for at least one grade.") }
  Collection { collected_on, place, weights, note }
}

fn form_for(db: State, collection: Collection) -> SheetForm {
  Collection { collected_on, place, weights, note } = collection
  lines = db.grades.all()
    .keys()
    .map(grade_id => FormLine { grade_id, weight: weight_of(weights, grade_id) })
  SheetForm { collected_on, place, lines, note }
}

fn weight_of(weights: [Weight], grade_id: Int) -> SheetWeight? {
  weight = try weights.first_where(it => it.grade_id == grade_id)
  SheetWeight.of(Kilograms { grams: weight.grams })
}
