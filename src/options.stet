// The command line, and what it asks for. The comments on its types are the text of `--help`.
import cli
import ./manifest { BlockSize }
import ./parity

// Writes a small recovery file, and later uses it to mend a damaged copy.
pub type Command =
  | protect(file: cli.File, Protect)  // write a sidecar for a file
  // report a copy's damage, and whether it can be mended
  | check(file: cli.File, sidecars: Files, Check)
  | repair(file: cli.File, sidecars: Files, Repair)  // write a repaired copy, and report the damage

type Files = List<cli.File> where it.size > 0

pub data Protect {
  out: cli.File,  // the sidecar to create
  parity: Amount = :percent(5),  // how many parity blocks, as a count or a share of the file
  block_size: BlockSize?,  // a multiple of 64, chosen from the file's size if it's left out
  first_parity: parity.Number = 0,  // where to start numbering, to add to an earlier sidecar
}

data Check {
  also: List<cli.File> = [],  // another copy or piece to take blocks from
}

data Repair {
  // the repaired copy to create. To pipe it, with the report on standard error: -o - | tar x
  out: cli.FileOrDash,
  also: List<cli.File> = [],  // another copy or piece to take blocks from
  salvage: cli.File?,  // a file to create from the blocks that were found, if parity is short
}

Command is cli.Cli
Check is cli.Cli { also as "--also COPY" }

Repair is cli.Cli {
  out as "-o --out FILE", also as "--also COPY", salvage as "--salvage PARTIAL"
}

Protect is cli.Cli {
  out as "-o --out SIDECAR", parity as "-p --parity AMOUNT", block_size as "-b --block-size BYTES"
}

type Percent = Int where 0 <= it <= 100
pub type Amount = blocks(parity.Count) | percent(Percent)

Amount is Shown {
  fn text(self) -> Text {
    match self {
      :blocks(count) => "{count}"
      :percent(share) => "{share}%"
    }
  }
}

Amount is FromText {
  misfit = "must be a count up to 32768, or a whole percentage up to 100%"

  fn read(text: Str) -> Amount? {
    if text.strip_suffix("%") is some(digits) {
      return :percent(try Percent.of(try digits.parse_digits(10)))
    }

    :blocks(try parity.Count.of(try text.parse_digits(10)))
  }
}

pub fn Command.from_arguments() -> Command { cli.read<Command>("mend") }

// `file` is the original for `protect`, and otherwise the first copy.
pub data InputPaths { file: Path, sidecars: List<Path> = [], also: List<Path> = [] }

pub fn InputPaths.all(self) -> List<Path> { [@file] + @sidecars + @also }

pub fn InputPaths.copies(self) -> List<Path> { [@file] + @also }

// What's to be done with the inputs. `send` is a repair with `-o -`, and `partial` is `--salvage`.
pub type Job =
  | protect(out: Path, Protect)
  | check
  | repair(out: Path, partial: Path?)
  | send(partial: Path?)

pub fn Command.input_paths(self) -> InputPaths {
  match self {
    :protect(file, _) => InputPaths { file: file.path() }
    :check(file, sidecars, Check { also })
      | :repair(file, sidecars, Repair { also, .. }) => InputPaths {
        file: file.path(),
        sidecars: paths_of(sidecars),
        also: paths_of(also),
      }
  }
}

fn paths_of(files: [cli.File]) -> List<Path> { files.map(file => file.path()) }

pub fn Command.job(self) -> Job {
  match self {
    :protect(_, options) => :protect(options.out.path(), options)
    :check(_, _, _) => :check
    :repair(_, _, options) => {
      partial = options.salvage?.path()
      if options.out.path() is some(out) { :repair(out, partial) } else { :send(partial) }
    }
  }
}
