// Divides numbered jobs among workers, so that each mostly does jobs that follow one another, and
// they all finish together.

// The jobs from `next` up to `end`.
data Share { next: Size, end: Size }

pub type Shares { shares: List<Share> }

pub fn Shares.new(jobs: Size, workers: Size) -> Shares {
  require workers > 0

  Shares {
    shares: List.filled_by(workers, n => Share {
      next: jobs * n / workers,
      end: jobs * (n + 1) / workers,
    }),
  }
}

// A worker that has finished its share takes the later half of the largest that's left.
pub fn Shares.take_job(edit self, worker: Size) -> Size? {
  if @shares[worker].next == @shares[worker].end {
    largest = try @shares.find_max_by(share => share.end - share.next)
    Share { next, end } = @shares[largest]
    if next == end { return none }
    middle = (next + end) / 2
    @shares[largest].end = middle
    @shares[worker] = Share { next: middle, end }
  }

  @shares[worker].next += 1
  @shares[worker].next - 1
}

// Drops the jobs that nobody has taken.
pub fn Shares.give_up(edit self) {
  for edit share in @shares { share.end = share.next }
}
