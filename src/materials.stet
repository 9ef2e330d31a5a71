// The price list: the families of materials, and the grades in each. Nothing is ever removed from
// it, so its rows are numbered from 1.
import calls { Edit }
import server/backend { Staff, User }
import ../share/values { Name, Price }
import ./access { Member }
import ./names
import ./state { State }
import ./usual_materials { Language, UsualFamily, UsualGrade }

pub data GradeDetails { name: Name, price: Price, is_retired: Bool }
pub data Grade { key id: Int, details: GradeDetails }

// The best-paid grade comes first.
pub data Family { key id: Int, name: Name, grades: List<Grade> }

fn details_of(grade: state.Grade) -> GradeDetails {
  GradeDetails { name: grade.name, price: grade.price, is_retired: grade.is_retired }
}

export query list(user: User, db: State) -> List<Family> { price_list(db, access.member(user)) }

pub fn price_list(db: State, member: Member) -> List<Family> {
  var by_family = Map<Int, List<Grade>>()
  for id, grade in access.grades(db, member) {
    by_family.get_or_insert(grade.family_id, []).push(Grade { id, details: details_of(grade) })
  }

  access.families(db, member).map((id, family) => {
    grades = by_family.get(id) else []
    Family { id, name: family.name, grades: grades.sorted_by(grade => -grade.details.price) }
  })
}

export mutation add_family(_: Staff, edit db: State, name: Name) {
  save_family(edit db, db.families.size() + 1, name)
}

export mutation rename_family(_: Staff, edit db: State, id: Int, change: Edit<Name>) -> Name {
  saved = db.families.get(id) else fail calls.not_found()
  name = change.over(saved.name)
  save_family(edit db, id, name)
  name
}

export mutation add_grade(_: Staff, edit db: State, family_id: Int, name: Name, price: Price) {
  if not db.families.has(family_id) { fail calls.not_found() }
  id = db.grades.size() + 1
  check_grade_name(db, id, name)
  db.grades.insert(id, state.Grade { family_id, name, price })
}

export mutation update_grade(
  _: Staff,
  edit db: State,
  id: Int,
  change: Edit<GradeDetails>,
) -> GradeDetails {
  saved = db.grades.get(id) else fail calls.not_found()
  details = change.over(details_of(saved))
  GradeDetails { name, price, is_retired } = details
  check_grade_name(db, id, name)
  db.grades.put(id, state.Grade { family_id: saved.family_id, name, price, is_retired })
  details
}

// Gives a new group a list to start from.
export mutation add_usual(_: Staff, edit db: State, language: Language) {
  if db.families.size() > 0 {
    fail calls.invalid("The price list has already been started.")
  }

  for family in UsualFamily.all {
    db.families.insert(Int(family) + 1, state.Family {
      name: language.pick(family.english, family.indonesian),
    })
  }

  for grade in UsualGrade.all {
    name = language.pick(grade.english, grade.indonesian)
    db.grades.insert(Int(grade) + 1, state.Grade {
      family_id: Int(grade.family) + 1,
      name,
      price: grade.price,
    })
  }
}

// Checks the grades that a form's lines name. Only a caller that isn't the page could fail this.
pub fn check_grades(db: State, ids: [Int]) {
  if Set.of(ids).size < ids.size or not ids.all(id => db.grades.has(id)) {
    fail calls.invalid("Each line has to be for a different grade from the price list.")
  }
}

fn save_family(edit db: State, id: Int, name: Name) {
  for row in db.families.all() {
    if row.key() != id { check_differs(name, row.value().name) }
  }

  db.families.put(id, state.Family { name })
}

// A grade is often shown without its family, so its name has to be unique in the whole list.
fn check_grade_name(db: State, id: Int, name: Str) {
  // Older data may have two that are alike, and that mustn't stop either from being retired.
  if db.grades.get(id)?.name == name { return }
  for row in db.grades.all() {
    if row.key() != id { check_differs(name, row.value().name) }
  }
}

fn check_differs(name: Str, other: Str) {
  if names.key_of(name) == names.key_of(other) { fail calls.invalid("That name is taken.") }
}
