// Times a graph's adjacency lists, either in a pool or as plain Lists. Each gets a run of its own,
// so that the peak memory can be compared too. Both print the same checksums.
import listpool { Handle, Pool }
import unix { Process }

const node_count = 10_000_000
const edge_count = 30_000_000

// Spreads the numbers evenly over the nodes, in an order that a cache can't predict.
fn random_node(number: Int) -> u32 {
  scaled = u64(number) *% 0x9e37_79b9_7f4a_7c15
  mixed = (scaled ^ (scaled >> 32)) *% 0xd6e8_feb8_6659_fd93
  u32(((mixed >> 32) * node_count) >> 32)
}

fn total(values: [u32]) -> Int { values.sum(value => Int(value)) }

// Runs `call` for each number up to count, and prints the mean time and the sum of its results.
fn time<E>(name: Str, count: Int, call: fn(Int) -> Int fails E) fails E {
  start = Clock.monotonic()
  var checksum = 0
  for number in 0..count { checksum += call(number) }
  nanoseconds = F64((Clock.monotonic() - start).micros()) * 1000.0 / F64(count)
  Console.print("{name.pad_end(20)}{nanoseconds.to_fixed(1).pad_start(6)} ns   checksum {checksum}")
}

fn print_peak_memory() {
  :ok(_, _, bytes) = Process.resource_usage() else return
  Console.print("peak memory so far: {bytes / 1_000_000} MB")
}

fn run_pool() {
  var pool = Pool.new(), lists = List.filled_by(node_count, _ => Handle.empty())
  time("append at random", edge_count, edge => {
    pool.append(edit lists[random_node(edge)], u32(edge))
    0
  })

  time("read in order", node_count, node => total(pool.values(lists[node])))
  time("read at random", node_count, i => total(pool.values(lists[random_node(i)])))
  time("append and pop", node_count, node => {
    pool.append(edit lists[node], 1)
    Int(pool.pop(edit lists[node]) else panic("a value was just appended"))
  })

  time("insert and remove", node_count, node => {
    pool.insert(edit lists[node], 0, 1)
    Int(pool.remove(edit lists[node], 0))
  })

  print_peak_memory()
  start = Clock.monotonic()
  (frozen, handles) = pool.freeze(lists)
  Console.print("frozen to {frozen.region_bytes() / 1_000_000} MB in {Clock.monotonic() - start}")
  time("read in order", node_count, node => total(frozen.values(handles[node])))
  time("read at random", node_count, i => total(frozen.values(handles[random_node(i)])))
  print_peak_memory()
}

fn run_plain() {
  var lists = List.filled(node_count, List<u32>())
  time("append at random", edge_count, edge => {
    lists[random_node(edge)].push(u32(edge))
    0
  })

  time("read in order", node_count, node => total(lists[node]))
  time("read at random", node_count, i => total(lists[random_node(i)]))
  time("append and pop", node_count, node => {
    lists[node].push(1)
    Int(lists[node].pop() else panic("a value was just appended"))
  })

  time("insert and remove", node_count, node => {
    lists[node].insert(0, 1)
    Int(lists[node].remove(0))
  })

  print_peak_memory()
}

fn main() -> u8 {
  match Env.args() {
    ["pool"] => run_pool()
    ["plain"] => run_plain()
    else => {
      Log.line("usage: bench pool|plain")
      return 2
    }
  }

  0
}
