// How a run ends: what it prints last, and the exit code or signal that follows from that.
import system
import tasks
import unix { SignalKind, Stderr }
import ./inputs { Stream }
import ./report { Action, Report }

pub type Ending =
  | protected
  | reported(account: Report, action: Action, printing: Printing)
  | cut_off  // The reader of `-o -` closed its pipe before it had been sent everything.
  | trouble  // An option or a file couldn't be used, or the run was asked to stop.

// What became of a report on standard error. The runtime deals with one that's lost on standard
// output, and gives the same exit codes.
pub type Printing = printed | pipe_closed | lost

pub fn conclude(take account: Report, action: Action, stream: Stream) -> Ending {
  claim result is :reported(told, done, _) and told == old account and done == action

  text = "{account.damage()}\n{account.verdict(action)}"
  :reported(account, action, print(text, stream))
}

fn print(text: Str, stream: Stream) -> Printing {
  if stream is :output {
    Console.print(text)
    return :printed
  }

  match Stderr.write("{text}\n") {
    :done => :printed
    :failed(:closed) => :pipe_closed
    :failed(_) => :lost
  }
}

// A run that was asked to stop ends quietly.
pub fn complain(message: Str) -> Ending {
  if not tasks.is_canceled() { Log.line("mend: {system.unquoted_line(message)}") }
  :trouble
}

// The first arm that fits decides.
pub fn Ending.exit_code(self) -> u8 {
  // A run exits with 0 only for a sidecar, a complete repair, or the check of an intact copy.
  claim if result == 0 {
    match self {
      :protected => true
      :reported(account, action, _) =>
        account.outcome is :complete and (action is not :check or account.has_no_damage())
      :cut_off | :trouble => false
    }
  }

  match self {
    :trouble => 2
    :cut_off | :reported(_, _, :pipe_closed) => 141
    :reported(account, _, _) if account.outcome is not :complete => 1
    :reported(_, _, :lost) => 101
    :reported(account, :check, _) if not account.is_intact() => 3
    :reported(_, _, :printed) | :protected => 0
  }
}

// Whether a signal that came during the run ends it, in place of its exit code. A failed salvage
// keeps its exit code, even if its report went to a closed pipe.
pub fn Ending.gives_way_to(self, signal: SignalKind) -> Bool {
  not (self is :trouble and signal is :pipe)
}
