// What became of one family in a sale, as a drawing and in words.
import messages { translate }
import ../../share/comparison { Comparison }
import ../../share/moves { Fate, Move, moves_in }
import ../../src/materials { Family }
import ./flow { Flow, Node }
import ./units { kg, signed }

table Say                          | text: Literal? {
  downgraded(from: Text, to: Text) | `{from} bought as {to}`
  lost(grade: Text)                | `{grade} lost`
  extra(grade: Text)               | `{grade} beyond what we weighed`
}

Say is translated

table class_of(fate: Fate) -> Literal {
  :in_grade   => "in-grade"
  :downgraded => "downgraded"
  :lost       => "lost"
  :extra      => "extra"
}

pub fn grade_name(families: [Family], id: Int?) -> Text {
  for family in families {
    if family.grades.first_where(it => it.id == id) is some(grade) { return grade.details.name }
  }

  ""
}

pub fn describe(move: Move, families: [Family]) -> Text {
  (from, to) = (grade_name(families, move.from), grade_name(families, move.to))
  match move.fate {
    :in_grade => from
    :downgraded => say(:downgraded(from, to))
    :lost => say(:lost(from))
    :extra => say(:extra(to))
  }
}

pub view FamilyReport(family: Family, comparison: Comparison) {
  live moves = moves_in(comparison, family.id)
  live differences = @moves.filter(move => move.fate is not :in_grade)
  live best_first = comparison.outcomes.sorted_by(it => it.line.rank()).map(it => it.line.grade_id)

  if @moves.is_empty() { return }
  <article class="card stack" aria-label={family.name}>
    <h3>{family.name}</h3>
    <Drawing layout={flow.lay_out(@moves, @best_first)} family={family}/>
    if @differences.is_empty() {
      <p class="muted">{translate("The buyer agreed with every weight.")}</p>
    } else {
      <Differences moves={@differences} families={[family]}/>
    }
  </article>
}

pub view Differences(moves: [Move], families: [Family]) {
  <ul class="differences">
    for i, move in moves key i {
      <li>
        <span class="dot {class_of(move.fate)}">{describe(move, families)}</span>
        <span class="number muted">{kg(move.grams)}</span>
        <span class="number">{signed(move.amount)}</span>
      </li>
    }
  </ul>
}

// Only the ribbons stretch to fit, so the labels stay readable on a phone.
view Drawing(layout: Flow, family: Family) {
  <figure>
    <small>{translate("Weighed in")}</small>
    <small>{translate("Weighed out")}</small>
    <Labels nodes={layout.sources} family={family} no_grade={translate("Extra")} class="sources"/>
    <svg
      viewBox="0 0 100 {layout.height}"
      height={layout.height}
      preserveAspectRatio="none"
      aria-hidden="true"
    >
      for i, ribbon in layout.ribbons.sorted_by(it => Int(it.fate)) key i {
        (left, right) = (ribbon.left, ribbon.right)
        (low_left, low_right) = (left + ribbon.height, right + ribbon.height)
        <path
          class={class_of(ribbon.fate)}
          d="M0 {left} C50 {left} 50 {right} 100 {right} V{low_right} C50 {low_right} 50 {low_left} 0 {low_left} Z"
        />
      }
    </svg>
    <Labels nodes={layout.targets} family={family} no_grade={translate("Lost")} class="targets"/>
  </figure>
}

view Labels(nodes: [Node], family: Family, no_grade: Str, ...ul) {
  <ul ...>
    for i, node in nodes key i {
      <li style.top="{node.top}px" style.height="{node.height}px">
        <span>
          {if node.grade_id is none { no_grade } else { grade_name([family], node.grade_id) }}
        </span>
        <b>{kg(node.grams)}</b>
      </li>
    }
  </ul>
}
