// Saves what a repair has made as a new file: the repaired copy, or else the salvaged blocks.
import file_changes
import io
import tasks
import ./chain { Part }
import ./disk
import ./mending { Sources, check, mend }
import ./report { Report }
import ./salvage
import ./search
import ./workers { Resources }

// The output appears only if the report says that the repair is complete.
pub fn save_repair(sources: Sources, out: Path) -> Report {
  // All that's written comes from chain.stet, and leaves a link.
  claim never uses disk.Output.write except [write_part]
  claim never uses chain.put except [chain.Hashed.write]

  // An output is kept only if the one repair that was tried is complete.
  claim before file_changes.PendingFile.commit(_) {
    mend.calls.size == 1 and last mend returned attempt and attempt.outcome is :complete
  }

  create_repair(sources, out) catch disk.Unsaved(failure) {
    if failure is not :unwritable(_) { fail failure }

    // A full disk mustn't hide that there's too little parity, for which nothing needs writing.
    attempt = check(sources)
    if attempt.outcome is not :short_of_parity(_) { fail failure }
    attempt
  }
}

fn create_repair(sources: Sources, out: Path) -> Report {
  // Zeros aren't written, so the output has to start as zeros, of the original's size.
  claim before mend(_, _) {
    any disk.Output.set_size(_, size) returned _ { size == sources.held.original.layout.file_size }
  }

  // Until the output has been created, any lack of room is put down to it.
  given = sources.inputs() catch io.Error(cause) {
    if cause.reason is :full { fail disk.Unsaved.unwritable(cause) }
    fail cause
  }

  disk.create(
    out,
    given,
    output => {
      output.set_size(sources.held.original.layout.file_size)
      output.while_syncing(() => mend(sources, part => write_part(output, part)))
    },
    keep_if: attempt => attempt.outcome is :complete,
  )
}

fn write_part(output: disk.Output, part: Part) {
  claim before disk.Output.write(_, at, bytes) { at == part.at and bytes == part.bytes }
  claim if succeeds { disk.Output.write returned _ }

  output.write(part.at, part.bytes)
}

// Fails with `disk.Unsaved` only if no input is to blame. `apart_from` is the `-o` file's name.
pub fn save_salvage(sources: Sources, places: search.Places, partial: Path, apart_from: Path?) {
  claim never uses disk.Output.write except [salvage.write_found]
  claim before file_changes.PendingFile.commit(_) { salvage.write_found returned _ }
  claim if succeeds { file_changes.PendingFile.commit returned _ }

  given = sources.inputs()
  disk.create(
    partial,
    given,
    output => fill_salvage(sources, places, output),
    apart_from: apart_from,
  ) catch e {
    // A copy that has changed outranks other trouble, and may be what spoiled a block.
    sources.damaged.refuse_if_changed()
    if tasks.is_canceled() { fail NoAnswer {} }  // A run that was asked to stop gives no report.
    fail e
  }
}

fn fill_salvage(sources: Sources, places: search.Places, output: disk.Output) {
  claim if succeeds { salvage.write_found returned _ }

  salvage.write_found(
    sources.held.original,
    places,
    Resources.for_file(sources.held.original.layout.file_size),
    (at, edit buffer) => sources.damaged.read(at, edit buffer),
    output,
  )

  sources.damaged.refuse_if_changed()
}
