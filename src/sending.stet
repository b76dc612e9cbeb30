// Sends a repaired copy to standard output, for `-o -`.
import io
import ./chain { Part }
import ./inputs
import ./mending { Sources, check, mend }
import ./pool { Pool }
import ./report { Report }
import ./resend
import ./sidecars { Sidecars }

// The reader closed its pipe before it had been sent everything.
pub data CutOff {}

// What's sent can't be taken back, so the whole repair is checked before any of it is.
pub fn send_repair(sources: Sources) -> Report {
  claim never uses files except [files.read]
  claim never uses io.write_stdout except [send_part]

  // No byte is sent until the whole file's checksum has matched.
  claim before io.write_stdout(_) { last mend returned attempt and attempt.outcome is :complete }

  // Nor does the search begin until standard output is known to be none of the open inputs.
  claim before mend(_, _) {
    (any Pool.inputs returned opened { inputs.is_not_stdout(opened) })
      and any Sidecars.inputs returned opened { inputs.is_not_stdout(opened) }
  }

  inputs.refuse_if_stdout(sources.damaged.inputs() + sources.held.inputs())
  account = check(sources)
  if account.outcome is not :complete { return account }

  plan = account.plan else panic("a complete repair has a plan")
  resend.send_blocks(
    sources.held.original,
    plan,
    account.links,
    (source, at, edit buffer) => sources.read(source, at, edit buffer),
    send_part,
  ) catch resend.Spoiled(spoiled) {
    // These can say which input it was.
    sources.damaged.refuse_if_changed()
    sources.held.refuse_if_changed(plan.numbers)
    fail spoiled
  }

  sources.damaged.refuse_if_changed()
  account
}

fn send_part(part: Part) {
  claim before io.write_stdout(bytes) { bytes == part.bytes }
  claim if succeeds { io.write_stdout returned _ }

  io.write_stdout(part.bytes) catch io.Error { reason: :closed, .. } { fail CutOff {} }
}
