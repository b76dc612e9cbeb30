// Sharing a long job among the cores.
import cores

pub type Count = Int where 1 <= it <= 256

// What a run may use of the machine. None of it changes an answer.
pub data Resources {
  cores: Count = 1,
  // About how many bytes of a file a core works on at a time.
  batch_size: Size where it > 0 = 4 << 20,
}

pub fn Resources.of_machine() -> Resources { Resources { cores: cores.count() } }

// Hands out the numbers from 0, each once.
pub port type Counter { count: Size = 0 }

pub fn Counter.new() -> Counter { Counter {} }

pub fn Counter.next(edit self) -> Size {
  @count += 1
  @count - 1
}

locked port Jobs = Counter

// Does the jobs numbered `0..job_count`. Each worker has a state of its own, and takes the next job
// when it's free, so it gets its jobs in rising order. Returns what `finish` makes of each state.
pub fn share<S: Owned, R: Copy + Owned, E: Copy>(
  worker_count: Count,
  job_count: Size,
  start: concurrent fn() -> S,
  work: concurrent fn(edit S, Size) fails E,
  finish: concurrent fn(take S) -> R,
) -> List<R> {
  with Jobs = Counter() {
    cores.map(List.filled(min(worker_count, job_count), 0), _ => {
      var state = start()
      loop {
        job = Jobs.next()
        if job >= job_count { return finish(state) }
        work(edit state, job)
      }
    })
  }
}
