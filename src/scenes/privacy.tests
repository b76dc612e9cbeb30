// An output is as private as its inputs.
import file_details
import io
import random
import server/scenarios { main_host, run_command, write_file }
import ../main { with_files }
import ./helpers {
  Permissions, original, pause_at_each_point, permissions_of, refusal, with_short_pieces,
  with_sidecar,
}

// Gives a file any owner, group and mode. The tests run as user 0, who has to be able to read it.
fn draw_permissions(edit rng: random.Rng, path: Path) -> Permissions {
  (user, group) = (rng.below(2), rng.below(2))
  mode = rng.below(0o1000) | rng.below(0o1000) | if user == 0 { 0o400 } else { 0 }
  file_details.chown(path, user, group)
  file_details.chmod(path, mode)
  permissions_of(path)
}

fn Permissions.rights_of(self, user: Int, groups: [Int]) -> Int {
  shift = if user == @owner { 6 } else if groups.has(@group) { 3 } else { 0 }
  (@mode >> shift) & 7
}

// Tries each other user with each set of groups, and takes away the rights that they'd gain.
fn most_open_mode(inputs: [Permissions], group: Int) -> Int {
  var mode = 0o666
  memberships: List<List<Int>> = [[], [0], [1], [0, 1]]
  for groups in memberships {
    for input in inputs {
      // User 1 may own an input, and user 2 owns none.
      withheld = (~input.rights_of(1, groups) & 4) | (~input.rights_of(2, groups) & 7)
      mode &= ~(withheld << if groups.has(group) { 3 } else { 0 })
    }
  }

  mode
}

test "an output gives others just the usual rights that all of its inputs give them" (seed: u32)
    with scenarios {
  set_time_limit(120s)
  var rng = random.new(seed)
  (umask, group) = ([0, 0o002, 0o022, 0o027][rng.below(4)], rng.below(2))
  with_files([("file", original[..24])], () => {
    write_file("copy", "")
    write_file("other", "")
    main_host().edit_disk(disk => {
      disk.default_umask = umask
      disk.group = group
    })

    file = draw_permissions(edit rng, "file")
    for name in ["side", "more"] {
      expect run_command("protect file -o {name}").exit_code == 0
      expect permissions_of("./{name}")
        == Permissions { owner: 0, group, mode: most_open_mode([file], group) & ~umask }
    }

    inputs = ["copy", "side", "more"].map(name => draw_permissions(edit rng, "./{name}"))
    expect run_command("repair copy side more -o fixed").exit_code == 0
    expect permissions_of("fixed")
      == Permissions { owner: 0, group, mode: most_open_mode(inputs, group) & ~umask }

    pooled = most_open_mode(inputs + [draw_permissions(edit rng, "other")], group) & ~umask
    expect run_command("repair copy side more --also other -o pooled").exit_code == 0
    expect permissions_of("pooled") == Permissions { owner: 0, group, mode: pooled }
  })
}

test "a salvaged file is as private as each of its inputs" with scenarios {
  with_short_pieces((command, _) => {
    file_details.chmod("./{each("copy", "rest", "side")}", 0o640)
    expect run_command(command).exit_code == 1 and permissions_of("out/part").mode == 0o640
  })
}

test "at no moment is an unfinished output more open than the finished one" with scenarios {
  set_time_limit(120s)
  with_sidecar(() => {
    command = each("protect file -o out/new", "repair file side -o out/new")
    (group, finished) = each((0, 0o640), (1, 0o600))
    file_details.chown("file", none, group)
    file_details.chmod("file", 0o640)
    io.make_folders("out")
    (outcome, modes) = pause_at_each_point(
      () => run_command(command),
      _ => io.list_names("out").map(name => permissions_of("out/{name}").mode),
    )

    expect outcome.exit_code == 0 and permissions_of("out/new").mode == finished
    if modes is some(seen) { expect seen.all(mode => mode & ~finished == 0) }
  })
}

test "a disk that gives all files one mode takes no output that it would expose" with scenarios {
  with_sidecar(() => {
    command = each("protect file -o new", "repair file side -o new")
    mode = each(0o600, 0o640, 0o644)
    file_details.chmod("file", mode)
    names = io.list_names(".")
    main_host().edit_disk(disk => { disk.fixed_mode = 0o777 })
    if mode == 0o644 {
      expect run_command(command).exit_code == 0
    } else {
      expect run_command(command) == refusal("\"new\" can't be made as private as its inputs")
      expect io.list_names(".") == names
    }
  })
}
