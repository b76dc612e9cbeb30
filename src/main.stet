// mend: writes a sidecar of checksums and parity for a file, and mends a damaged copy from it.
import cli
import error
import io
import system
import ./disk
import ./manifest { BlockSize, Layout }
import ./parity { max_blocks }
import ./protect

// Writes a small recovery file, and later uses it to mend a damaged copy.
type Command =
  | protect(file: cli.File, Protect)  // write a sidecar for a file

data Protect {
  out: cli.File,  // the sidecar to create
  parity: Amount = :percent(5),  // how many parity blocks, as a count or a share of the file
  block_size: BlockSize?,  // a multiple of 64, chosen from the file's size if it's left out
  first_parity: parity.Number = 0,  // where to start numbering, to add to an earlier sidecar
}

Command is cli.Cli

Protect is cli.Cli {
  out as "-o --out SIDECAR", parity as "-p --parity AMOUNT", block_size as "-b --block-size BYTES"
}

type Percent = Int where 0 <= it <= 100
type Amount = blocks(parity.Count) | percent(Percent)

Amount is Shown {
  fn text(self) -> Text {
    match self {
      :blocks(count) => "{count}"
      :percent(share) => "{share}%"
    }
  }
}

Amount is FromText {
  misfit = "must be a count up to 32768, or a whole percentage up to 100%"

  fn read(text: Str) -> Amount? {
    if text.strip_suffix("%") is some(digits) {
      return :percent(try Percent.of(try digits.parse_digits(10)))
    }

    :blocks(try parity.Count.of(try text.parse_digits(10)))
  }
}

fn choose_layout(file_size: Size, block_size: BlockSize?) -> Layout {
  usual = Layout.usual(file_size) else fail error.other("a file can't be larger than 32 TiB")
  chosen = block_size else return usual
  Layout.with_block_size(file_size, chosen) else {
    least = file_size.ceil_div(max_blocks).round_up(64)
    fail error.other(
      "this file needs a --block-size of at least {least}, to fit in {max_blocks} blocks"
    )
  }
}

fn choose_parity(options: Protect, layout: Layout) -> List<parity.Number> {
  count = match options.parity {
    :blocks(blocks) => blocks
    :percent(share) => (layout.block_count() * share).ceil_div(100)
  }

  if options.first_parity + count > max_blocks {
    fail error.other("--first-parity and --parity add up to more than {max_blocks}")
  }

  parity.consecutive(options.first_parity, count)
}

fn run_protect(path: Path, out: Path, options: Protect) -> u8 {
  file = io.open(path)
  var summary = ""
  disk.create(out, add => file.fail_if_changed(() => {
    layout = choose_layout(file.size(), options.block_size)
    numbers = choose_parity(options, layout)
    protect.write_sidecar(
      layout,
      numbers,
      disk.batch_size,
      (at, edit buffer) => disk.read(file, at, edit buffer),
      add,
    )
    summary = "The file has {layout.block_count().with_noun("block", "blocks")} of {layout.block_size} bytes. "
      + "The sidecar has {numbers.size.with_noun("parity block", "parity blocks")}."
  }))

  Console.print(summary)
  0
}

fn run(command: Command) -> u8 {
  match command {
    :protect(file, options) => run_protect(file.path(), options.out.path(), options)
  }
}

fn main() -> u8 {
  command = cli.read<Command>("mend") catch e { return cli.report(e) }
  run(command) catch e { io.report(2, "mend: {system.unquoted_line("{e}")}") }
}
