import random
import unix { FakeMachine }

test "each job is done once, and a worker's jobs rise" {
  job_count = each(0, 1, 3, 20)
  simulate(() => {
    done = share(4, job_count, () => List<Int>(), (edit jobs, job) => jobs.push(job), jobs => jobs)
    expect done.all(jobs => jobs.is_sorted())
    expect done.flatten().sorted() == List.filled_by(job_count, job => job)
  })
}

test "a map's results are in order" {
  simulate(() => {
    expect map(3, 7, (_, job) => job * job) == [0, 1, 4, 9, 16, 25, 36]
  })
}

test "a terabyte's parity isn't all in memory at once" with Machine = FakeMachine {} {
  resources = Resources.for_file(1 << 40)
  rows = 32768 / 20
  expect resources.bands(32 << 20, rows)[0].size() * rows * resources.cores < 8 << 30
}

test "bands cover a block, and fit in the memory that's free" (seed: u32)
    with Machine = FakeMachine {} {
  var rng = random.new(seed)
  available = 1 << rng.between(28, 38)
  Machine.memory_info = unix.Memory { total: available, available }
  (block_size, rows) = (64 * rng.between(1, 1 << 20), rng.between(1, 32768))
  resources = Resources { ..Resources.for_file(32768 * block_size), cores: rng.between(1, 8) }
  bands = resources.bands(block_size, rows)
  expect bands.sum(band => band.size()) == block_size

  // In a repair, a core has two sets of rows in hand, and up to three that wait to be written.
  expect bands.all(band => 5 * band.size() * rows * resources.cores <= available)
}
