// Finds the definitions that reach each node of a control-flow graph, and then copies the sets to a
// new pool, which leaves behind the blocks that they outgrew.
import listpool { Handle, Pool }

// Each node's set takes in those of the nodes that lead to it, until none changes.
fn propagate(edit pool: Pool, edit sets: [Handle], edges: [(Int, Int)]) {
  var has_changed = true
  while has_changed {
    has_changed = false
    for (from, to) in edges {
      if from == to { continue }  // A set has nothing to add to itself, and edit_two would panic.
      sets.edit_two(to, from, (edit target, edit source) => {
        if pool.union(edit target, source) { has_changed = true }
      })
    }
  }
}

// Nothing is replaced until every list is copied, so a refusal leaves the old pool intact.
fn compact(edit pool: Pool, edit lists: List<Handle>, max_bytes: listpool.ByteLimit) {
  var fresh = Pool.new(max_bytes)
  lists = lists.map(list => fresh.list_of(pool.values(list)))
  pool = fresh
}

fn main() {
  var pool = Pool.new()
  definitions: List<List<u32>> = [[10], [], [20, 21], [30, 31], [40]]
  var sets = definitions.map(values => pool.list_of(values))

  // Nodes 1, 2 and 3 are a loop, and node 2 also leads to itself.
  propagate(edit pool, edit sets, [(3, 4), (3, 1), (2, 3), (2, 2), (1, 2), (0, 1)])
  Console.print("{pool.region_bytes()} bytes before copying")
  compact(edit pool, edit sets, listpool.max_region_bytes)
  Console.print("{pool.region_bytes()} bytes after")
  for node, set in sets { Console.print("node {node}: {pool.values(set)}") }
}
