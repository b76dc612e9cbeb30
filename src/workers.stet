// Sharing a long job among the cores.
import cores
import unix { Machine }
import ./hashing
import ./rows { chunk_size }
import ./stretch { Stretch }

pub type Count = Int where 1 <= it <= 256

// What a run may use of the machine. None of it changes an answer.
pub data Resources {
  cores: Count = 1,
  // About how many bytes of a file a core works on at a time.
  batch_size: Size where it > 0 = usual_batch_size,
  hashing: hashing.Method = :one_by_one,
  // Whether the file fits in the system's cache, so that it's cheap to read again in any order.
  is_cached: Bool = true,
  // The most that one set of rows may take, on all cores together. A repair holds several sets.
  row_memory: Size = usual_row_memory,
}

const usual_batch_size = 4 << 20
const usual_row_memory = 256 << 20

// A small file is done before more cores could start, or the ways to hash be timed.
pub fn Resources.for_file(size: Size) -> Resources {
  if size <= usual_batch_size { return Resources {} }

  all_cores = Resources { cores: cores.count(), hashing: hashing.Method.fastest() }
  :ok(memory) = Machine.memory() else return Resources { ..all_cores, is_cached: false }
  Resources {
    ..all_cores,
    is_cached: size <= memory.available / 3,
    row_memory: memory.available / 8,
  }
}

// How many bytes to read at a time, for work that should find them in the core's cache.
pub fn Resources.read_size(self) -> Size { @batch_size.ceil_div(16) }

// How many blocks to work on at a time. That's enough to fill the lanes of a hash, unless they're
// very large.
pub fn Resources.batch_blocks(self, block_size: Size) -> Size {
  require block_size > 0
  claim result > 0

  least = if block_size <= @batch_size / 4 { hashing.lanes } else { 1 }
  max(@batch_size.ceil_div(block_size), least)
}

// Cuts a block into bands, for work that has this many rows of a band in memory. Narrow bands save
// memory, but each takes a small read from every block. So a file that isn't cached gets a band for
// each core, if those fit in memory, and they go through it together.
pub fn Resources.bands(self, block_size: Size, rows: Size) -> List<Stretch> {
  require block_size > 0, rows > 0

  widest = max(@row_memory / (rows * @cores), chunk_size).round_down(chunk_size)
  var width = min(block_size.ceil_div(@cores).round_up(chunk_size), widest)
  if @is_cached {
    fitting = 1 << (u64(max(@batch_size / rows, 1)).bit_width() - 1)
    width = min(width, max(fitting, @batch_size / 1024).round_up(chunk_size))
  }

  stretch.cut(block_size, width)
}

// Hands out the numbers from 0, each once.
pub port type Counter { count: Size = 0 }

pub fn Counter.new() -> Counter { Counter {} }

pub fn Counter.next(edit self) -> Size {
  @count += 1
  @count - 1
}

locked port Jobs = Counter

// Does the jobs numbered `0..job_count`. Each worker has a state of its own, and takes the next job
// when it's free, so it gets its jobs in rising order. Returns what `finish` makes of each state.
pub fn share<S: Owned, R: Copy + Owned, E: Copy>(
  worker_count: Count,
  job_count: Size,
  start: concurrent fn() -> S,
  work: concurrent fn(edit S, Size) fails E,
  finish: concurrent fn(take S) -> R,
) -> List<R> {
  with Jobs = Counter() {
    cores.map(List.filled(min(worker_count, job_count), 0), _ => {
      var state = start()
      loop {
        job = Jobs.next()
        if job >= job_count { return finish(state) }
        work(edit state, job)
      }
    })
  }
}

// Returns the result of each of the jobs numbered `0..job_count`, in order. A job is lent its
// worker's buffer, as the last job left it.
pub fn map<R: Copy + Owned, E: Copy>(
  worker_count: Count,
  job_count: Size,
  work: concurrent fn(edit List<u8>, Size) -> R fails E,
) -> List<R> {
  var results = share(
    worker_count,
    job_count,
    () => (List<u8>(), List<(Size, R)>()),
    (edit worker, job) => worker.1.push((job, work(edit worker.0, job))),
    worker => worker.1,
  ).flatten()
  results.sort_by_int(result => result.0)
  results.map(result => result.1)
}
