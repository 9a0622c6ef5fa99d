type Worker = Int where 0 <= it < 4

test "whoever asks, each job is taken once, and nobody goes without while any is left" (
  jobs: u8,
  turns: List<Worker>,
) {
  var shares = Shares(jobs, 4), taken = List<Size>()
  for worker in turns + List.filled(Int(jobs) + 1, 3) {
    if shares.take_job(worker) is some(job) { taken.push(job) } else { expect taken.size == jobs }
  }

  expect taken.sorted() == List.filled_by(jobs, job => job)
}

test "a worker's jobs follow one another, until the work is given up" {
  var shares = Shares(8, 2)
  expect List.filled_by(6, _ => shares.take_job(1)) == [4, 5, 6, 7, 2, 3]
  shares.give_up()
  expect shares.take_job(0) is none and shares.take_job(1) is none
}

data Stuck { job: Size }

fn squares(jobs: Size, stuck_at: Size?) -> List<Int> {
  do_jobs(
    jobs,
    core => core,
    (edit _core, job) => {
      if job == stuck_at { fail Stuck { job } }
      job * job
    },
  )
}

test "whichever core does each job, the results are in order, unless one fails" {
  jobs = each(1, 2, 9)
  simulate(only: [], () => {
    expect squares(jobs, none) == List.filled_by(jobs, job => job * job)
    expect squares(jobs, jobs / 2) fails Stuck { job: jobs / 2 }
  })
}
