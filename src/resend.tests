import random
import ./copies { Copies }
import ./guide { Guide }
import ./manifest { Manifest }
import ./parity
import ./samples { InMemory, manifest_of, noise }
import ./search
import ./workers { Resources }

// A damaged copy, and a parity block for each of the original's blocks.
fn inputs_of(file: [u8], damaged: [u8]) -> InMemory {
  InMemory {
    damaged,
    parity: samples.parity_of(file, parity.consecutive(0, file.size.ceil_div(64))),
  }
}

// Repairs from `first`, and then sends from `second`. Returns what was sent, and the index of any
// block that was refused.
fn check_and_send(
  original: Manifest,
  guide: read Guide?,
  first: InMemory,
  second: InMemory,
  resources: Resources = Resources {},
) -> (List<u8>, Size?) {
  survey = search.find_blocks(
    original,
    guide,
    Copies([first.damaged.size]),
    resources,
    (at, edit buffer) => first.read(:copies, at, edit buffer),
    _ => {},
  )

  numbers = parity.consecutive(0, repair.lost_blocks(survey.places).size)
  plan = Plan { layout: original.layout, places: survey.places, numbers, resources }
  (outcome, links) = repair.rebuild(
    original,
    guide,
    survey.links,
    plan,
    (source, at, edit buffer) => first.read(source, at, edit buffer),
    _ => {},
  )

  expect outcome is :complete
  var sent = List<u8>()
  send_blocks(
    original,
    plan,
    links,
    (source, at, edit buffer) => second.read(source, at, edit buffer),
    part => sent.extend(part.bytes),
  ) catch Spoiled(spoiled) {
    return (sent, spoiled.index)
  }

  (sent, none)
}

fn guide_if(has_guide: Bool, file: [u8]) -> Guide? {
  if has_guide { samples.guide_of(file) } else { none }
}

test "the original is sent in order, whatever the damage and however little memory there is" (
  seed: u32,
  has_guide: Bool,
) {
  var rng = random.new(seed)
  file = samples.awkward_file(edit rng)
  inputs = inputs_of(file, samples.damage(edit rng, file))
  resources = samples.any_resources(edit rng)
  expect check_and_send(manifest_of(file), guide_if(has_guide, file), inputs, inputs, resources)
    == (file, none)
}

test "the sending stops before a found block that has changed" {
  file = noise(200)
  index = each(0..4)
  first = inputs_of(file, file)
  second = InMemory { ..first, damaged: samples.Harm.overwrite.at(file, 64 * index + 7) }
  expect check_and_send(manifest_of(file), guide_if(each(false, true), file), first, second)
    == (copy file[..64 * index], index)
}

test "the sending stops before a lost block, if what it's solved from has changed" {
  file = noise(200)
  first = inputs_of(file, concat([file[..64], file[128..]]))
  second = each(
    InMemory { ..first, parity: samples.Harm.overwrite.at(first.parity, 7) },
    InMemory { ..first, damaged: samples.Harm.overwrite.at(first.damaged, 70) },
  )

  expect check_and_send(manifest_of(file), guide_if(each(false, true), file), first, second)
    == (copy file[..64], 1)
}

test "a repair that's complete is sent, even if the sidecar has a wrong hash for a block" {
  file = noise(200)
  var original = manifest_of(file)
  original.blocks[each(0..4)].hash[0] ^= 1
  inputs = inputs_of(file, file)
  expect check_and_send(original, guide_if(each(false, true), file), inputs, inputs) == (file, none)
}
