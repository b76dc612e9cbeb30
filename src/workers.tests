import unix { FakeMachine }

test "each job is done once, and a worker's jobs rise" {
  job_count = each(0, 1, 3, 20)
  simulate(() => {
    done = share(4, job_count, () => List<Int>(), (edit jobs, job) => jobs.push(job), jobs => jobs)
    expect done.all(jobs => jobs.is_sorted())
    expect done.flatten().sorted() == List.filled_by(job_count, job => job)
  })
}

test "a map's results are in order" {
  simulate(() => {
    expect map(3, 7, (_, job) => job * job) == [0, 1, 4, 9, 16, 25, 36]
  })
}

test "a terabyte's parity isn't all in memory at once" with Machine = FakeMachine {} {
  resources = Resources.for_file(1 << 40)
  rows = 32768 / 20
  expect resources.bands(32 << 20, rows)[0].size * rows * resources.cores < 8 << 30
}
