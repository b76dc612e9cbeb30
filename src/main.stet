// mend: writes a sidecar of checksums and parity for a file, and mends a damaged copy from it.
import cli
import error
import file_changes
import file_details
import io
import sockets
import unix { Stderr }
import ./disk
import ./ending { Ending, complain, conclude }
import ./guide
import ./inputs { Input, Stream }
import ./manifest { BlockSize, Layout }
import ./mending { Sources, check }
import ./options { Command, InputPaths, Job, Protect }
import ./outputs
import ./parity { max_blocks }
import ./protect
import ./report { Report, counted }
import ./resend
import ./saving { save_repair, save_salvage }
import ./sending { CutOff, send_repair }
import ./workers { Resources }

// The only change that's ever made to the disk is a save, to a name that was just found to be free.
// No other file is opened for writing, so an Output's methods can't reach one.
claim never uses files except [
  files.read,
  file_details.with_parent,
  file_changes.with_uncommitted_file_in,
  file_changes.PendingFile.commit,
  disk.Output.set_size,
  disk.Output.write,
  Disk.sync_yielding,
]

claim before file_details.with_parent(path, _) { last io.exists(path) returned false }
claim never uses file_changes.with_uncommitted_file_in except [disk.create]

// The system is never allowed to replace a file, even one that arrives after the last look.
claim before file_changes.with_uncommitted_file_in(_, _, options, _) {
  options.overwrite is :nothing
}

// Only a repair that has been checked sends bytes to standard output.
claim never uses io.write_stdout except [send_repair]

// Every input is vetted in the same way.
claim never uses io.open except [disk.open]

fn choose_layout(file_size: Size, block_size: BlockSize?) -> Layout {
  usual = Layout.usual(file_size) else fail error.other("a file can't be larger than 32 TiB")
  chosen = block_size else return usual
  Layout.with_block_size(file_size, chosen) else {
    least = file_size.ceil_div(max_blocks).round_up(64)
    fail error.other(
      "this file needs a --block-size of at least {least}, to fit in {max_blocks} blocks"
    )
  }
}

fn choose_parity(options: Protect, layout: Layout) -> List<parity.Number> {
  count = match options.parity {
    :blocks(blocks) => blocks
    :percent(share) => (layout.block_count() * share).ceil_div(100)
  }

  if options.first_parity + count > max_blocks {
    fail error.other("--first-parity and --parity add up to more than {max_blocks}")
  }

  parity.consecutive(options.first_parity, count)
}

fn run_protect(path: Path, out: Path, options: Protect) -> Ending {
  file = disk.open(path)
  summary = disk.create(out, [inputs.of_file(file)], output => file.fail_if_changed(() => {
    layout = choose_layout(file.size(), options.block_size)
    numbers = choose_parity(options, layout)
    protect.write_sidecar(
      layout,
      numbers,
      guide.is_worthwhile(layout),
      Resources.for_file(layout.file_size),
      (at, edit buffer) => disk.read(file, at, edit buffer),
      output,
    ) catch protect.Changed(_) {
      fail file.error(:changed)
    }

    "The file has {counted(layout.block_count(), "block")} of {layout.block_size} bytes. "
      + "The sidecar has {counted(numbers.size, "parity block")}."
  }))

  Console.print(summary)
  :protected
}

fn run_check(paths: InputPaths) -> Ending {
  claim never uses files except [files.read]

  conclude(check(mending.open(paths)), :check, :output)
}

fn run_repair(paths: InputPaths, out: Path, partial: Path?) -> Ending {
  claim never uses disk.create except [save_repair, save_salvage]

  // A repair is called complete only once its output has been kept.
  claim before conclude(told, _, _) {
    if told.outcome is :complete { file_changes.PendingFile.commit returned _ }
  }

  // There's a salvage only if parity is short.
  claim before save_salvage(_, _, _, _) {
    last save_repair returned attempt and attempt.outcome is :short_of_parity(_)
  }

  sources = mending.open(paths)
  salvage_and_conclude(sources, save_repair(sources, out), :output, partial, apart_from: out)
}

fn run_send(paths: InputPaths, partial: Path?) -> Ending {
  claim never uses disk.create except [save_salvage]

  // A repair is called complete only once it has been sent.
  claim before conclude(told, _, _) {
    if told.outcome is :complete { resend.send_blocks returned _ }
  }

  // There's a salvage only if parity is short.
  claim before save_salvage(_, _, _, _) {
    last send_repair returned attempt and attempt.outcome is :short_of_parity(_)
  }

  sources = mending.open(paths)
  salvage_and_conclude(sources, send_repair(sources), :error, partial)
}

// `apart_from` is a name that the salvaged file mustn't take.
fn salvage_and_conclude(
  sources: Sources,
  take account: Report,
  stream: Stream,
  partial: Path?,
  apart_from: Path? = none,
) -> Ending {
  // A salvage is reported only once it has been kept.
  claim before conclude(_, action, _) {
    if action is :salvage { save_salvage returned _ }
  }

  // Trouble with the salvaged file doesn't cost the report.
  claim after save_salvage(_, _, _, _) failed disk.Unsaved(_) { conclude called }

  if partial is some(path) and account.outcome is :short_of_parity(_) and account.found_size() > 0 {
    save_salvage(sources, account.places, path, apart_from) catch disk.Unsaved(failure) {
      _ = conclude(account, :repair, stream)
      fail failure
    }

    return conclude(account, :salvage, stream)
  }

  conclude(account, :repair, stream)
}

fn run_job(job: Job, paths: InputPaths, given: [Input]) -> Ending {
  if inputs.name_behind(given, :output) is some(name) { fail inputs.stdout_refusal(name) }
  outputs.vet_at_start(job, given)
  match job {
    :protect(out, options) => run_protect(paths.file, out, options)
    :check => run_check(paths)
    :repair(out, partial) => run_repair(paths, out, partial)
    :send(partial) => run_send(paths, partial)
  }
}

spec fn is_no_input(stream: Stream) -> Bool {
  any inputs.look_at(_) returned given { inputs.name_behind(given, stream) returned none }
}

fn run(command: Command) -> Ending {
  // Nothing is printed or sent to a stream until it has been found to be none of the inputs.
  claim before Console.print(_) { is_no_input(:output) }
  claim before io.write_stdout(_) { is_no_input(:output) }
  claim before Stderr.write(_) { is_no_input(:error) }
  claim before Log.line(_) { is_no_input(:error) }

  paths = command.input_paths()
  given = inputs.look_at(paths.all())
  if inputs.name_behind(given, :error) is not none { return :trouble }

  run_job(command.job(), paths, given) catch e {
    if e is CutOff(_) { :cut_off } else { complain("{e}") }
  }
}

fn main() -> u8 {
  command = Command.from_arguments() catch e { return cli.report(e) }

  // Canceling the work removes its unfinished output. That may have to wait for a slow disk.
  (ending, received) = sockets.until_signal([:int, :term, :hup], 1m, () => run(command))
  if received is some(signal) and ending.gives_way_to(signal) { Signals.exit_with_signal(signal) }
  ending.exit_code()
}
