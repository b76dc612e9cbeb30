// The work that every check and repair shares: search the copies, count the parity and rebuild.
import ./chain { Part }
import ./disk
import ./hashing
import ./inputs { Input }
import ./options { InputPaths }
import ./pool { Pool }
import ./repair { Plan, Source }
import ./report { Report }
import ./search
import ./sidecars { Sidecars }
import ./workers { Resources }

// A run's copies and sidecars, once they're open.
pub data Sources { damaged: Pool, held: Sidecars }

pub fn open(paths: InputPaths) -> Sources {
  Sources { damaged: pool.open(paths.copies()), held: sidecars.open(paths.sidecars) }
}

pub fn Sources.inputs(self) -> List<Input> { @held.inputs() + @damaged.inputs() }

pub fn Sources.read(self, source: Source, at: Size, edit buffer: [u8]) {
  match source {
    :copies => @damaged.read(at, edit buffer)
    :parity(number) => @held.read_parity(number, at, edit buffer)
  }
}

// This does all of a repair but the writing, so that its verdict rests on the same checksum.
pub fn check(sources: Sources) -> Report {
  mend(sources, _ => {})
}

// Passes `write` the repaired copy's blocks, which may be kept only if the outcome is `complete`.
pub fn mend(sources: Sources, write: concurrent fn(Part) fails disk.Unsaved) -> Report {
  claim if succeeds and result.outcome is :complete { repair.rebuild returned (:complete, _) }

  // A repair is complete only if the bytes that it wrote have the SHA-256 that it reports.
  claim if succeeds { result.original == sources.held.original }
  claim if succeeds and result.outcome is :complete and hashing.std_follows_spec() {
    chain.is_original(result.links, sources.held.original)
  }

  // Each block that wasn't found takes one parity block, and one that was found takes none. More
  // are asked for exactly when there are too few, and just the difference.
  claim if succeeds {
    lost = result.places.count(place => place is none)
    result.usable_parity == sources.held.numbers().size and match result.outcome {
      :short_of_parity(short) => short.needed == lost - result.usable_parity > 0
      :complete | :wrong_checksum => lost <= result.usable_parity
    }
  }

  Sources { damaged, held } = sources
  original = held.original
  copies = damaged.copies
  resources = Resources.for_file(max(copies.total_size(), original.layout.file_size))
  survey = search.find_blocks(
    original,
    held.guide,
    copies,
    resources,
    (at, edit buffer) => damaged.read(at, edit buffer),
    write,
  )

  places = survey.places
  usable = held.numbers()
  lost_count = repair.lost_blocks(places).size
  if repair.shortfall(lost_count, usable) is some(short) {
    damaged.refuse_if_changed()
    outcome = repair.Outcome.short_of_parity(short)
    return Report { original, copies, places, usable_parity: usable.size, outcome }
  }

  plan = Plan { layout: original.layout, places, numbers: usable[..lost_count], resources }
  (outcome, links) = repair.rebuild(
    original,
    held.guide,
    survey.links,
    plan,
    (source, at, edit buffer) => sources.read(source, at, edit buffer),
    write,
  )

  damaged.refuse_if_changed()
  if outcome is :wrong_checksum { held.refuse_if_changed(plan.numbers) }
  Report { original, copies, places, usable_parity: usable.size, outcome, plan, links }
}
