// Lays out a drawing of one family, with what was weighed in on the left, what was weighed out on
// the right, and a ribbon for each way between them. Positions and heights are in pixels.
import ../../share/moves { Fate, Move }

pub data Node { grade_id: Int?, grams: Int, top: F64, height: F64 }
pub data Ribbon { fate: Fate, left: F64, right: F64, height: F64 }
pub data Flow { sources: List<Node>, targets: List<Node>, ribbons: List<Ribbon>, height: F64 }

// The height of all the ribbons together.
const full_height = 150.0

// A thin node still needs this much room for its label.
const label_height = 36.0
const gap = 8.0

// `grade_ids` is the order of the nodes, from the top.
pub fn lay_out(moves: [Move], grade_ids: [Int]) -> Flow {
  scale = full_height / F64(max(1, moves.sum(move => move.grams)))
  var order = grade_ids.map(id => some(id))
  order.push(none)

  // In this order, the ribbons that share a node don't cross each other.
  sorted = moves.sorted_by(move => (position(order, move.from), position(order, move.to)))
  left = stack(sorted.map(move => (move.from, move.grams)), order, scale)
  right = stack(sorted.map(move => (move.to, move.grams)), order, scale)
  ribbons = List.filled_by(sorted.size, i => Ribbon {
    fate: sorted[i].fate,
    left: left.tops[i],
    right: right.tops[i],
    height: F64(sorted[i].grams) * scale,
  })

  Flow {
    sources: left.nodes,
    targets: right.nodes,
    ribbons,
    height: max(left.height, right.height),
  }
}

fn position(order: [Int?], grade_id: Int?) -> Int {
  order.find(grade_id) else panic("every move's grades are listed")
}

// `tops` has where each ribbon meets this side.
data Side { nodes: List<Node> = [], tops: List<F64>, height: F64 = 0.0 }

// `ends` has each ribbon's grade on this side, and its grams.
fn stack(ends: [(Int?, Int)], order: [Int?], scale: F64) -> Side {
  var side = Side { tops: List.filled(ends.size, 0.0) }
  for grade_id in order {
    grams = ends.filter(end => end.0 == grade_id).sum(end => end.1)
    if grams == 0 { continue }
    height = F64(grams) * scale
    room = max(height, label_height) + gap
    var top = side.height + (room - height) / 2.0
    side.nodes.push(Node { grade_id, grams, top, height })
    side.height += room
    for i, end in ends {
      if end.0 != grade_id { continue }
      side.tops[i] = top
      top += F64(end.1) * scale
    }
  }

  side
}
