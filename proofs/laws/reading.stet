// Reading a list never panics or hangs.
part of proved

// The pool's other claims are about calls that return. Reading one of its own lists always does.
pub fn read_list(pool: Pool, list: Handle) -> (Size, Size) {
  proved require pool.owns(list)

  claim never panics
  claim terminates

  (pool.values(list).size, pool.capacity(list))
}

// So does reading a handle that came from the freeze.
pub fn read_frozen_list(frozen: FrozenPool, list: FrozenHandle, _values: [u32]) -> Size {
  proved require frozen.holds(list, _values)

  claim never panics
  claim terminates

  frozen.values(list).size
}
