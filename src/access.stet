// Who may read and write an output. It gives away its inputs' bytes, so it has to be as private.

// The rights of a file's owner, its group and the others.
pub type Mode = u16 where it <= 0o777

pub const owner_only: Mode = 0o600
const group_and_others_read: Mode = 0o044

pub data Access { owner: Int, group: Int, mode: Mode }

// Whether the mode lets in this user, who is in these groups. Only the first class that fits
// counts, so a mode can keep out its owner or its group and let in everyone else.
spec fn Access.lets_read(self, user: Int, groups: [Int]) -> Bool {
  if user == @owner { return @mode & 0o400 != 0 }
  if groups.has(@group) { @mode & 0o040 != 0 } else { @mode & 0o004 != 0 }
}

// Apart from its owner, nobody can read the output who can't read the input.
pub spec fn is_as_private(output: Access, input: Access) -> Bool {
  every user: Int, groups: List<Int> {
    if user != output.owner and output.lets_read(user, groups) { input.lets_read(user, groups) }
  }
}

// The mode for an output that has this owner and group, before the umask is taken off.
pub fn output_mode(inputs: [Access], owner: Int, group: Int) -> Mode {
  claim result & 0o711 == 0o600
  claim every input in inputs { is_as_private(Access { owner, group, mode: result }, input) }

  var mode: Mode = 0o666
  for n, input in inputs {
    // The mode only ever narrows, so it stays as private as each input so far.
    invariant every earlier in inputs[..n] { is_as_private(Access { owner, group, mode }, earlier) }

    narrower = mode & (owner_only | input.rights_passed_on(owner, group))
    spec output = Access { owner, group, mode: narrower }
    prove is_as_private(output, input)
    prove is_as_private(output, Access { owner, group, mode })
    mode = narrower
  }

  mode
}

// The most that this input allows the group and the others of such an output.
fn Access.rights_passed_on(self, owner: Int, group: Int) -> Mode {
  // With another group, either class may hold both members and strangers of the input's group.
  given_to_both = (@mode >> 3) & @mode & 0o007
  rights = if group == @group { @mode & 0o077 } else { (given_to_both << 3) | given_to_both }

  // The input's owner may be in either class too.
  if owner != @owner and @mode & 0o400 == 0 { rights & ~group_and_others_read } else { rights }
}

// Whether this output has readers that its inputs don't allow.
pub fn Access.exposes(self, inputs: [Access]) -> Bool {
  claim if not result {
    every input in inputs { is_as_private(self, input) }
  }

  extra = @mode & ~output_mode(inputs, @owner, @group)
  extra & group_and_others_read != 0
}
