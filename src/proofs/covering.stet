// Why merging two lists of runs lays one over the other.
part of mark_runs

pub spec fn are_overlaid(out: [Run], found: [Run], over: [Run]) -> Bool {
  every position: Int {
    if position >= 0 {
      ink_at(out, position)
        == if ink_at(over, position) == clear {
          ink_at(found, position)
        } else {
          ink_at(over, position)
        }
    }
  }
}

// `out` is made from the first `at` of `found` and the first `over_at` of `over`.
spec fn are_merged(out: [Run], found: [Run], at: Int, over: [Run], over_at: Int) -> Bool {
  opaque

  0 <= at < found.size
    and 1 <= over_at < over.size
    and position_of(over[over_at - 1]) <= position_of(found[at])
    and are_sorted(out)
    and are_overlaid(out, found[..at], over[..over_at])
    and if at == 0 {
      out.size == 0 and over_at == 1
    } else {
      position_of(found[at - 1]) <= position_of(over[over_at])
        and out.size > 0
        and position_of(out[0]) == 0
        and position_of(out[out.size - 1])
          <= max(position_of(found[at - 1]), position_of(over[over_at - 1]))
    }
}

spec fn fit_together(found: [Run], over: [Run]) -> Bool {
  found.size > 0
    and runs.fill(found, position_of(found[found.size - 1]))
    and runs.fill(over, position_of(found[found.size - 1]))
    and ink_of(over[0]) == clear
}

proof fn merge_runs(out: [Run], found: [Run], at: Int, over: [Run], over_at: Int, count: Int) {
  require fit_together(found, over), are_merged(out, found, at, over, over_at)
  require 0 <= at, 1 <= over_at < over.size, 0 <= count, at + count < found.size
  require every n in at..at + count { found[n] < over[over_at] }
  decreases count

  spec is_clear = ink_of(over[over_at - 1]) == clear
  claim are_merged(
    if is_clear { out + found[at..at + count] } else { out },
    found,
    at + count,
    over,
    over_at,
  )

  if count > 0 { merge_runs(out, found, at, over, over_at, count - 1) }
}

proof fn merge_marks(
  out: [Run],
  size: Int,
  found: [Run],
  at: Int,
  over: [Run],
  over_at: Int,
  count: Int,
) {
  require 0 <= size,
    0 <= count,
    out.size == size + count,
    fit_together(found, over),
    are_merged(out[..size], found, at, over, over_at)
  require 1 <= at < found.size, 1 <= over_at, over_at + count < over.size
  require every k in 0..count {
    over[over_at + k] < found[at]
      and out[size + k] == showing(over[over_at + k], found[at - 1] & 255)
  }

  decreases count
  claim are_merged(out, found, at, over, over_at + count)

  if count > 0 {
    so_far = out[..out.size - 1]
    merge_marks(so_far, size, found, at, over, over_at, count - 1)
  }
}
