// A part's ring lists the ways out of it. Any route that leaves the part takes one of them.

import ./atlas { Atlas }
import ./graph { Jump, Node, opposite }
import ./matrix { Cost, Matrix, offer }

// A step goes to a node just outside the part. A link starts at a node inside, and counts as a way
// out wherever it ends.
pub type Exit = step_to(u32) | link_from(u32)

// Returns the ring of a part, given the nodes of its region and the links that start there.
pub fn ring_of<T>(part: Atlas<T>, nodes: [Node], jumps: [Jump]) -> List<Exit> {
  var ring = nodes_around(part, nodes).map(node => Exit.step_to(node))
  for jump in jumps {
    if part.has(jump.start.node) { ring.push(:link_from(jump.start.node)) }
  }

  ring
}

// Lists the nodes just outside a part, in the order of their neighbors inside. Each half then has
// one stretch of them, or nearly so, which is quick to copy.
pub fn nodes_around<T>(part: Atlas<T>, nodes: [Node]) -> List<u32> {
  var around = Set<u32>()
  for gate in part.border().sorted() {
    for next in nodes[gate].neighbors {
      if not part.has(next) { around.add(next) }
    }
  }

  around.keys()
}

// Whether an exit of a part is also one of this half of it.
pub inline fn Exit.leaves<T>(self, half: Atlas<T>, nodes: [Node]) -> Bool {
  match self {
    :step_to(outside) => nodes[outside].neighbors.any(next => half.has(next))
    :link_from(start) => half.has(start)
  }
}

// Given the costs from some sources to each node of a part, returns those to each exit of its ring,
// by routes that don't leave the part before that.
pub simd fn exit_costs<T: Cost>(
  part: Atlas<T>,
  inside: Matrix<T>,
  ring: [Exit],
  nodes: [Node],
) -> Matrix<T> {
  var exits = Matrix<T>.new(ring.size, inside.stride)
  for row, exit in ring {
    match exit {
      :step_to(outside) => {
        for direction, gate in nodes[outside].neighbors {
          if not part.has(gate) { continue }
          leg = T.of_int(nodes[gate].costs[opposite[direction]])
          offer(edit exits.row(row), inside.row(gate - part.start), leg)
        }
      }
      // A link's own cost is counted in the costs from it.
      :link_from(start) => exits.row(row).copy_from(inside.row(start - part.start))
    }
  }

  exits
}
