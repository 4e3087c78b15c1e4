// Edits a small control-flow graph as a compiler would, and then freezes it. Each basic block has a
// list of its instructions, which are known by their numbers.
import listpool { Handle, Pool }

fn print_blocks(title: Str, pool: Pool, blocks: [Handle]) {
  Console.print("{title} ({pool.used_bytes()} bytes in use)")
  for number, block in blocks { Console.print("  block {number}: {pool.values(block)}") }
}

fn main() {
  var pool = Pool.new()
  var blocks = List.filled_by(3, _ => Handle.empty())
  for instruction in 10..16 { pool.append(edit blocks[0], u32(instruction)) }
  pool.append(edit blocks[1], 20)  // This fits in the handle.
  pool.extend(edit blocks[2], [30, 31])
  print_blocks("built", pool, blocks)

  // Drop a dead instruction, and put a new one in front of another.
  pool.remove(edit blocks[0], 1)
  pool.insert(edit blocks[2], 1, 99)

  // Start a new block at the fourth instruction of block 0, and merge block 2 into block 1.
  tail = pool.split(edit blocks[0], 3)
  blocks.push(tail)
  blocks.edit_two(1, 2, (edit first, edit second) => pool.join(edit first, edit second))
  print_blocks("edited", pool, blocks)

  (frozen, handles) = pool.freeze(blocks)
  Console.print("frozen ({frozen.region_bytes()} bytes)")
  for number, block in handles { Console.print("  block {number}: {frozen.values(block)}") }
}
