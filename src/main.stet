// mend: writes a sidecar of checksums and parity for a file, and mends a damaged copy from it.
import cli
import file_changes
import file_details
import io
import sockets
import unix { Stderr }
import ./commands
import ./disk
import ./ending { Ending, complain }
import ./inputs { Input, Stream }
import ./options { Command, InputPaths, Job }
import ./outputs
import ./sending { CutOff, send_repair }

// The only change that's ever made to the disk is a save, to a name that was just found to be free.
// No other file is opened for writing, so an Output's methods can't reach one.
claim never uses files except [
  files.read,
  file_details.with_parent,
  file_changes.with_uncommitted_file_in,
  file_changes.PendingFile.commit,
  disk.Output.set_size,
  disk.Output.write,
  Disk.sync_yielding,
]

claim before file_details.with_parent(path, _) { last io.exists(path) returned false }
claim never uses file_changes.with_uncommitted_file_in except [disk.create]

// The system is never allowed to replace a file, even one that arrives after the last look.
claim before file_changes.with_uncommitted_file_in(_, _, options, _) {
  options.overwrite is :nothing
}

// Only a repair that has been checked sends bytes to standard output.
claim never uses io.write_stdout except [send_repair]

// Every input is vetted in the same way.
claim never uses io.open except [disk.open]

spec fn is_no_input(stream: Stream) -> Bool {
  any inputs.look_at(_) returned given { inputs.name_behind(given, stream) returned none }
}

fn run(command: Command) -> Ending {
  // Nothing is printed or sent to a stream until it has been found to be none of the inputs.
  claim before Console.print(_) { is_no_input(:output) }
  claim before io.write_stdout(_) { is_no_input(:output) }
  claim before Stderr.write(_) { is_no_input(:error) }
  claim before Log.line(_) { is_no_input(:error) }

  paths = command.input_paths()
  given = inputs.look_at(paths.all())
  if inputs.name_behind(given, :error) is not none { return :trouble }

  run_job(command.job(), paths, given) catch e {
    if e is CutOff(_) { :cut_off } else { complain("{e}") }
  }
}

fn run_job(job: Job, paths: InputPaths, given: [Input]) -> Ending {
  if inputs.name_behind(given, :output) is some(name) { fail inputs.stdout_refusal(name) }
  outputs.vet_at_start(job, given)
  match job {
    :protect(out, options) => commands.run_protect(paths.file, out, options)
    :check => commands.run_check(paths)
    :repair(out, partial) => commands.run_repair(paths, out, partial)
    :send(partial) => commands.run_send(paths, partial)
  }
}

fn main() -> u8 {
  command = Command.from_arguments() catch e { return cli.report(e) }

  // Canceling the work removes its unfinished output. That may have to wait for a slow disk.
  (ending, received) = sockets.until_signal([:int, :term, :hup], 1m, () => run(command))
  if received is some(signal) and ending.gives_way_to(signal) { Signals.exit_with_signal(signal) }
  ending.exit_code()
}
