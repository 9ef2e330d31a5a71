// What the server saves, and the rules that it follows. Rows are held in memory, and each change is
// synced to a log on disk before the reply is sent.
import server/members
import server/saved_state
import server/store
import ../share/values { Name, Price }
import ./roles { Role }

// Grades that a buyer might take for one another, such as clear and mixed plastic.
pub data Family { name: Name }

// `price` is only the usual one, since each load has its own. A grade that's no longer collected is
// retired, because old sheets still name it.
pub data Grade { family_id: Int, name: Name, price: Price, is_retired: Bool = false }

pub type State {
  // By user id. Show these to others, and not email addresses.
  pub names: store.Table<Text, Name> = store.Table(),
  pub families: store.Table<Int, Family> = store.Table(),
  pub grades: store.Table<Int, Grade> = store.Table(),
}

pub State is store.Tables

pub const database = saved_state.Database<State>.new()

// Users sign in with an email address that they've shown is theirs. Their session is in a cookie.
pub const store_options: saved_state.Options = saved_state.Options {
  members: members.Options {
    token_transport: :cookie,
    names: :confirmed_emails,
    // This lets one coordinator remove another who has left.
    top_role: Role.coordinator.rank(),
  },
}

pub State is saved_state.Stored {
  keeps_members = true
  keeps_jobs = true
  staff_role = Role.coordinator.rank()  // The lowest rank for an export that takes `Staff`.

  // This runs after every change, and nothing is saved if a rule is broken. Each `proved require`
  // also has `stet prove` show that no mutation can break that rule.
  fn rules(before: State, after: State, edit tx: saved_state.Tx) {
    State { names, families, grades } = after
    is_coordinator = roles.is_coordinator(tx.role)

    only_own_name = names.all_changes(before.names, (id, _, _) => id == tx.user_id)
    tx.guard_rule("only a coordinator sets someone else's name", only_own_name or is_coordinator)

    same_list = families.all_changes(before.families, (_, _, _) => false)
      and grades.all_changes(before.grades, (_, _, _) => false)
    kept_list =
      tx.keeps_rule("only a coordinator changes the price list", same_list or is_coordinator)
    proved require kept_list

    grades_stay = grades.all_changes(before.grades, (_, old_grade, new_grade) => {
      old_grade is none or old_grade?.family_id == new_grade?.family_id
    })

    kept_grades = tx.keeps_rule("a grade stays in its family for good", grades_stay)
    proved require kept_grades
  }
}
