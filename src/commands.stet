// What each job does, from opening its inputs to printing its report.
import error
import file_changes
import ./disk
import ./ending { Ending, conclude }
import ./guide
import ./inputs { Stream }
import ./manifest { BlockSize, Layout }
import ./mending { Sources, check }
import ./options { InputPaths, Protect }
import ./parity { max_blocks }
import ./protect
import ./report { Report, counted }
import ./resend
import ./saving { save_repair, save_salvage }
import ./sending { send_repair }
import ./workers { Resources }

pub fn run_protect(path: Path, out: Path, options: Protect) -> Ending {
  file = disk.open(path)
  summary = disk.create(out, [inputs.of_file(file)], output => file.fail_if_changed(() => {
    layout = choose_layout(file.size(), options.block_size)
    numbers = choose_parity(options, layout)
    protect.write_sidecar(
      layout,
      numbers,
      guide.is_worthwhile(layout),
      Resources.for_file(layout.file_size),
      (at, edit buffer) => disk.read(file, at, edit buffer),
      output,
    ) catch protect.Changed(_) {
      fail file.error(:changed)
    }

    "The file has {counted(layout.block_count(), "block")} of {layout.block_size} bytes. "
      + "The sidecar has {counted(numbers.size, "parity block")}."
  }))

  Console.print(summary)
  :protected
}

fn choose_layout(file_size: Size, block_size: BlockSize?) -> Layout {
  usual = Layout.usual(file_size) else fail error.other("a file can't be larger than 32 TiB")
  chosen = block_size else return usual
  Layout.with_block_size(file_size, chosen) else {
    least = file_size.ceil_div(max_blocks).round_up(64)
    fail error.other(
      "this file needs a --block-size of at least {least}, to fit in {max_blocks} blocks"
    )
  }
}

fn choose_parity(options: Protect, layout: Layout) -> List<parity.Number> {
  count = match options.parity {
    :blocks(blocks) => blocks
    :percent(share) => (layout.block_count() * share).ceil_div(100)
  }

  if options.first_parity + count > max_blocks {
    fail error.other("--first-parity and --parity add up to more than {max_blocks}")
  }

  parity.consecutive(options.first_parity, count)
}

pub fn run_check(paths: InputPaths) -> Ending {
  claim never uses files except [files.read]

  conclude(check(mending.open(paths)), :check, :output)
}

pub fn run_repair(paths: InputPaths, out: Path, partial: Path?) -> Ending {
  claim never uses disk.create except [save_repair, save_salvage]

  // A repair is called complete only once its output has been kept.
  claim before conclude(told, _, _) {
    if told.outcome is :complete { file_changes.PendingFile.commit returned _ }
  }

  // There's a salvage only if parity is short.
  claim before save_salvage(_, _, _, _) {
    last save_repair returned attempt and attempt.outcome is :short_of_parity(_)
  }

  sources = mending.open(paths)
  salvage_and_conclude(sources, save_repair(sources, out), :output, partial, apart_from: out)
}

pub fn run_send(paths: InputPaths, partial: Path?) -> Ending {
  claim never uses disk.create except [save_salvage]

  // A repair is called complete only once it has been sent.
  claim before conclude(told, _, _) {
    if told.outcome is :complete { resend.send_blocks returned _ }
  }

  // There's a salvage only if parity is short.
  claim before save_salvage(_, _, _, _) {
    last send_repair returned attempt and attempt.outcome is :short_of_parity(_)
  }

  sources = mending.open(paths)
  salvage_and_conclude(sources, send_repair(sources), :error, partial)
}

// `apart_from` is a name that the salvaged file mustn't take.
fn salvage_and_conclude(
  sources: Sources,
  take account: Report,
  stream: Stream,
  partial: Path?,
  apart_from: Path? = none,
) -> Ending {
  // A salvage is reported only once it has been kept.
  claim before conclude(_, action, _) {
    if action is :salvage { save_salvage returned _ }
  }

  // Trouble with the salvaged file doesn't cost the report.
  claim after save_salvage(_, _, _, _) failed disk.Unsaved(_) { conclude called }

  if partial is some(path) and account.outcome is :short_of_parity(_) and account.found_size() > 0 {
    save_salvage(sources, account.places, path, apart_from) catch disk.Unsaved(failure) {
      _ = conclude(account, :repair, stream)
      fail failure
    }

    return conclude(account, :salvage, stream)
  }

  conclude(account, :repair, stream)
}
