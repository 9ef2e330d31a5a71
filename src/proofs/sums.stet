// Lemmas about adding things up, for any proof that needs them.
import ../../share/sales { Sale }
import ../state { Weight }

// ## Any list

// A sum over every item's parts can be taken an item at a time.
pub proof fn sum_of_parts<T: Exact, U: Exact>(
  items: [T],
  parts_of: fn(T) -> List<U>,
  value: fn(U) -> Int,
) {
  claim items.flat_map(parts_of).sum(value) == items.sum(item => parts_of(item).sum(value))
}

// Adding the same value for each item that matches is multiplying it by their count.
pub proof fn sum_of_matches<T: Exact>(items: [T], matches: fn(T) -> Bool, value: Int) {
  claim items.sum(item => if matches(item) { value } else { 0 }) == value * items.count(matches)
}

// Among items with different ids, an id is found once or not at all.
pub proof fn counted_once<T: Exact>(items: [T], id_of: fn(T) -> Int, id: Int) {
  require items.all_distinct(id_of)
  claim items.count(item => id_of(item) == id)
    == if items.any(item => id_of(item) == id) { 1 } else { 0 }
}

// ## Grades

// Weights can be valued grade by grade, if each grade that's worth anything is listed once. That's
// how a load's tally and its sales' lines come to the same as its sheets.
pub proof fn sum_by_grades<T: Exact>(
  items: [T],
  grade_of: fn(T) -> Int,
  value_of: fn(T) -> Int,
  weights: [Weight],
  rate: fn(Int) -> Int,
) {
  require every item in items {
    value_of(item) == state.grams_of(weights, grade_of(item)) * rate(grade_of(item))
  }

  require every it in weights {
    rate(it.grade_id) == 0 or items.count(item => grade_of(item) == it.grade_id) == 1
  }

  claim items.sum(value_of) == weights.sum(it => it.grams * rate(it.grade_id))

  prove every item in items {
    value_of(item) == weights.sum(it => if grade_of(item) == it.grade_id {
      it.grams * rate(it.grade_id)
    } else {
      0
    })
  } by {
    sum_scaled(
      weights,
      rate(grade_of(item)),
      it => if it.grade_id == grade_of(item) { it.grams } else { 0 },
      it => if grade_of(item) == it.grade_id { it.grams * rate(it.grade_id) } else { 0 },
    )
  }

  prove every it in weights {
    it.grams * rate(it.grade_id) == items.sum(item => if grade_of(item) == it.grade_id {
      it.grams * rate(it.grade_id)
    } else {
      0
    })
  } by {
    sum_of_matches(items, item => grade_of(item) == it.grade_id, it.grams * rate(it.grade_id))
  }

  sum_by_rows_or_columns(
    items,
    weights,
    (item, it) => if grade_of(item) == it.grade_id { it.grams * rate(it.grade_id) } else { 0 },
    value_of,
    it => it.grams * rate(it.grade_id),
  )
}

// If no two sales share a grade, all their lines together have each grade once.
pub proof fn no_grade_twice(sold: [Sale]) {
  require sold.all(sale => sale.lines.all_distinct(line => line.grade_id))
  require every i in 0..sold.size {
    every j in 0..i {
      sold[i].lines.all(a => sold[j].lines.all(b => a.grade_id != b.grade_id))
    }
  }

  claim sold.flat_map(sale => sale.lines).all_distinct(line => line.grade_id)

  if sold.size > 0 { no_grade_twice(sold[..sold.size - 1]) }
}
