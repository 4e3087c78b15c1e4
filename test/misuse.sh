#!/bin/sh
# A program that could use a stale handle mustn't build.
set -e
mkdir -p tmp/misuse
trap 'rm -r tmp/misuse' EXIT

# Builds a program whose main ends with the given lines.
build() {
  cat > tmp/misuse/main.stet <<PROGRAM
import listpool { Pool }

fn main() {
  var pool = Pool.new(), list = pool.list_of([1, 2])
  pool.append(edit list, 3)
  $1
}
PROGRAM
  stet build tmp/misuse/main.stet --dev -o tmp/misuse/main > tmp/misuse/output 2>&1
}

refused() {
  if build "$2" || ! grep -q "error: $1" tmp/misuse/output; then
    echo "expected the error $1 for: $2"
    cat tmp/misuse/output
    exit 1
  fi
}

build 'Console.print("{pool.values(list)}")'

refused use-after-move 'var moved = list
  pool.clear(edit moved)
  Console.print("{pool.values(list)}")'

refused use-after-move 'var other_pool = pool
  other_pool.clear(edit list)
  Console.print("{pool.used_bytes()}")'

refused type-mismatch '(frozen, _) = pool.freeze([])
  Console.print("{frozen.values(list)}")'

# Nor may one that combines a list with itself, which would read entries as they're overwritten.
refused edit-overlap 'pool.union(edit list, list)'

# Nor may a filter's test read the pool, or fail, while the list is half changed.
refused edit-overlap 'other = pool.list_of([2, 3])
  pool.filter(edit list, value => pool.values(other).has(value))'

refused undeclared-error 'pool.filter(edit list, value => if value < 2 { true } else { fail listpool.Full {} })'
