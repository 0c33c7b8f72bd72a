// Helpers for lists that several cores work on.

pub spec fn are_starts_of(starts: [Int], sizes: [Int]) -> Bool {
  starts.size == sizes.size + 1
    and starts[0] == 0
    and (every i in 0..sizes.size { starts[i + 1] - starts[i] == sizes[i] })
    and every j in 0..starts.size {
      every i in 0..j { starts[i] <= starts[j] }
    }
}

// Returns where parts of these sizes start, and where the last one ends.
pub fn starts_of(sizes: [Size]) -> List<Int> {
  claim are_starts_of(result, sizes) and result[sizes.size] == sizes.sum()

  var starts: List<Int> = [0]
  for index, size in sizes { starts.push(starts[index] + size) }

  starts
}

// A large view has thousands of lists, which would take one core a while to free.
pub fn free<T>(take items: List<T>) {
  if items.size < 64 { return }

  var slots = List<T?>()
  for item in take items { slots.push(item) }
  slots.parallel_each((_, edit slot) => { slot = none })
}
