// Divides numbered jobs among workers, so that each mostly does jobs that follow one another, and
// they all finish together.
import cores

locked port Jobs = Shares { take_job, give_up }

// Does the jobs on all cores, and returns their results in order. Each core calls `start` with its
// number, and passes what that returns to `work` with each of its jobs. Once one has failed, no
// more jobs are begun.
pub fn do_jobs<Worker, R: Copy + Owned, E: Copy>(
  jobs: Size,
  start: concurrent fn(Size) -> Worker fails E,
  work: concurrent fn(edit Worker, Size) -> R fails E,
) -> List<R> {
  core_numbers = List.filled_by(min(cores.count(), jobs), core => core)
  with Jobs = Shares(jobs, core_numbers.size) {
    var results = cores
      .map(core_numbers, core => {
        var done = List<(Size, R)>()
        {
          var worker = start(core)
          while Jobs.take_job(core) is some(job) { done.push((job, work(edit worker, job))) }
        } catch e {
          Jobs.give_up()
          fail e
        }

        done
      })
      .flatten()

    results.sort_by_int(((job, _)) => job)
    results.map(((_, outcome)) => outcome)
  }
}

// The jobs from `next` up to `end`.
data Share { next: Size, end: Size }

pub type Shares { shares: List<Share> }

pub fn Shares.new(jobs: Size, workers: Size) -> Shares {
  require workers > 0

  Shares {
    shares: List.filled_by(workers, n => Share {
      next: jobs * n / workers,
      end: jobs * (n + 1) / workers,
    }),
  }
}

// A worker that has finished its share takes the later half of the largest that's left.
pub fn Shares.take_job(edit self, worker: Size) -> Size? {
  if @shares[worker].next == @shares[worker].end {
    largest = try @shares.find_max_by(share => share.end - share.next)
    Share { next, end } = @shares[largest]
    if next == end { return none }
    middle = (next + end) / 2
    @shares[largest].end = middle
    @shares[worker] = Share { next: middle, end }
  }

  @shares[worker].next += 1
  @shares[worker].next - 1
}

// Drops the jobs that nobody has taken.
pub fn Shares.give_up(edit self) {
  for edit share in @shares { share.end = share.next }
}
