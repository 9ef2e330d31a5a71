// The lemmas that prove a load's rows of places right, given that its total is.
part of places

// Whether the figures are those of these opened sheets.
spec fn Valuation.is_sum(self, figures: Figures, sheets: [Collection]) -> Bool {
  every figure: Figure {
    figure.of(figures) == sheets.sum(it => @on_sheet(figure, it.weights))
  }
}

// The same, for sheets as they're stored, whoever may see them.
spec fn Valuation.is_total(self, figures: Figures, stored: [Stored]) -> Bool {
  every figure: Figure {
    figure.of(figures) == stored.sum(it => @on_sheet(figure, state.weights_on(it.1)))
  }
}

// Whether a row is spelled as on one of these sheets, and adds up just those of its place.
spec fn Valuation.is_row_of(self, row: Row, sheets: [Collection]) -> Bool {
  row.source is not :other_volunteers
    and (if row.source is :place(name) { sheets.any(it => it.place == name) })
    and every figure: Figure {
      figure.of(row.figures) == sheets.sum(it => if row.source.is_for(it.place) {
        @on_sheet(figure, it.weights)
      } else {
        0
      })
    }
}

// What `by_place` promises of the sheets that it's given.
spec fn Valuation.is_by_place(self, rows: [Row], sheets: [Collection]) -> Bool {
  sheets.all(it => rows.count(row => row.source.is_for(it.place)) == 1)
    and rows.all(row => @is_row_of(row, sheets))
    and every figure: Figure {
      rows.sum(row => figure.of(row.figures)) == sheets.sum(it => @on_sheet(figure, it.weights))
    }
}

// `by_place` groups the sheets by a key, and the claims ask of each sheet which rows take it. Those
// agree, since each key makes just one row.
proof fn groups_are_by_place(
  valuation: Valuation,
  sheets: [Collection],
  groups: Map<Text, List<Collection>>,
  rows: [Row],
) {
  spec entries = groups.entry_list()

  require every it in sheets { groups.has(names.key_of(it.place)) }
  require every name, theirs in groups {
    theirs.size > 0 and identical(theirs, sheets.filter(it => names.key_of(it.place) == name))
  }

  require rows.size == entries.size,
    every i in 0..rows.size {
      valuation.is_sum(rows[i].figures, entries[i].value)
        and rows[i].source
          == if entries[i].key.is_empty() { :no_place } else { :place(entries[i].value[0].place) }
    }

  claim valuation.is_by_place(rows, sheets)

  prove every i in 0..rows.size {
    sheets.has(entries[i].value[0]) and names.key_of(entries[i].value[0].place) == entries[i].key
  }

  prove every i in 0..rows.size {
    every it in sheets {
      rows[i].source.is_for(it.place) == (names.key_of(it.place) == entries[i].key)
    }
  }

  prove every it in sheets { rows.count(row => row.source.is_for(it.place)) == 1 } by {
    prove entries.count(entry => entry.key == names.key_of(it.place)) == 1
    prove rows.count(row => row.source.is_for(it.place))
      == entries.count(entry => entry.key == names.key_of(it.place))
  }

  prove every i in 0..rows.size { valuation.is_row_of(rows[i], sheets) } by {
    prove every figure: Figure {
      entries[i].value.sum(it => valuation.on_sheet(figure, it.weights))
        == sheets.sum(it => if rows[i].source.is_for(it.place) {
          valuation.on_sheet(figure, it.weights)
        } else {
          0
        })
    }
  }

  prove every figure: Figure {
    rows.sum(row => figure.of(row.figures))
      == sheets.sum(it => valuation.on_sheet(figure, it.weights))
  } by {
    sum_by_groups(
      sheets,
      it => names.key_of(it.place),
      groups,
      it => valuation.on_sheet(figure, it.weights),
    )
  }
}

// The claims have their own rule for who sees a sheet, so access.stet has to be shown to follow it.
proof fn sees_just_those(member: access.Member, user: User, stored: [Stored]) {
  require member.id == user.id, member.is_coordinator == (user.role >= 5)
  claim identical(
    stored
      .filter_map(((id, row)) => access.read_sheet(member, id, row))
      .map(found => found.sheet.collection),
    seen_by(user, stored),
  )
}

// The rows are made from the sheets that are seen, and the claims add up over all of them. A hidden
// sheet adds nothing to such a row.
proof fn sum_of_seen(
  user: User,
  stored: [Stored],
  of_seen: fn(Collection) -> Int,
  of_stored: fn(Stored) -> Int,
) {
  require every it in stored {
    of_stored(it) == if if_seen(user, it.1) is some(seen) { of_seen(seen) } else { 0 }
  }

  claim seen_by(user, stored).sum(of_seen) == stored.sum(of_stored)
}

// The code never opens other volunteers' sheets, and gets their row by subtracting. That leaves
// just what's on them.
proof fn rest_is_hidden(
  valuation: Valuation,
  stored: [Stored],
  user: User,
  own: Figures,
  rest: Figures,
  total: Figures,
) {
  require valuation.is_sum(own, seen_by(user, stored)), valuation.is_total(total, stored)
  require every figure: Figure { figure.of(rest) == figure.of(total) - figure.of(own) }
  claim valuation.sums_up(Row { source: :other_volunteers, figures: rest }, stored, user)
  claim rest.sheet_count == stored.count(it => if_seen(user, it.1) is none)

  prove every figure: Figure {
    figure.of(rest) == stored.sum(it => if if_seen(user, it.1) is none {
      valuation.on_sheet(figure, state.weights_on(it.1))
    } else {
      0
    })
  } by {
    sum_of_seen(
      user,
      stored,
      it => valuation.on_sheet(figure, it.weights),
      it => if if_seen(user, it.1) is none {
        0
      } else {
        valuation.on_sheet(figure, state.weights_on(it.1))
      },
    )
  }

  prove every it in stored {
    valuation.on_sheet(:sheet_count, state.weights_on(it.1)) == 1
  }
}

// Puts the named rows and the other volunteers' together, to give each claim about the rows. If
// that last row is left out, it had nothing in it.
proof fn rows_are_right(
  valuation: Valuation,
  stored: [Stored],
  user: User,
  named: [Row],
  own: Figures,
  rest: Figures,
  total: Figures,
  rows: [Row],
) {
  spec seen = seen_by(user, stored)

  require valuation.is_by_place(named, seen),
    valuation.is_sum(own, seen),
    valuation.is_total(total, stored)
  require every figure: Figure { figure.of(rest) == figure.of(total) - figure.of(own) }
  require identical(
    rows,
    if rest.sheet_count > 0 {
      named + [Row { source: :other_volunteers, figures: rest }]
    } else {
      named
    },
  )

  claim has_one_row_for_each(rows, stored, user), adds_up(rows, total)
  claim names_only_what_is_seen(rows, stored, user), valuation.sums_up_each(rows, stored, user)

  rest_is_hidden(valuation, stored, user, own, rest, total)
  prove every it in stored {
    named.count(row => row.source.takes(it.1, user))
      == if if_seen(user, it.1) is none { 0 } else { 1 }
  } by {
    if if_seen(user, it.1) is some(sheet) {
      prove seen.has(sheet)
      count_same(named, row => row.source.takes(it.1, user), row => row.source.is_for(sheet.place))
    }
  }

  prove every row in named {
    every figure: Figure {
      figure.of(row.figures) == stored.sum(it => if row.source.takes(it.1, user) {
        valuation.on_sheet(figure, state.weights_on(it.1))
      } else {
        0
      })
    }
  } by {
    sum_of_seen(
      user,
      stored,
      it => if row.source.is_for(it.place) { valuation.on_sheet(figure, it.weights) } else { 0 },
      it => if row.source.takes(it.1, user) {
        valuation.on_sheet(figure, state.weights_on(it.1))
      } else {
        0
      },
    )
  }

  prove if rest.sheet_count <= 0 {
    every figure: Figure { figure.of(rest) == 0 }
  }
}
