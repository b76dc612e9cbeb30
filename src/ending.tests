import ./copies { Copies }
import ./repair { Outcome, Shortfall }
import ./samples { manifest_of }

// The report on a file of three bytes, which are at the start of a copy of this size.
fn report_of(copy_size: Size, outcome: Outcome) -> Report {
  Report {
    original: manifest_of("abc"),
    copies: Copies([copy_size]),
    places: [0],
    usable_parity: 0,
    outcome,
  }
}

test "only a check tells a damaged copy from an intact one" {
  expect Ending.reported(report_of(3, :complete), each(:check, :repair), :printed).exit_code() == 0
  expect Ending.reported(report_of(4, :complete), :check, :printed).exit_code() == 3
  expect Ending.reported(report_of(4, :complete), :repair, :printed).exit_code() == 0
}

test "a closed pipe outranks an incomplete repair, which outranks a lost report" {
  short = Outcome.short_of_parity(Shortfall { needed: 1, first: 0, count: 1 })
  incomplete = report_of(3, each(short, Outcome.wrong_checksum))
  expect Ending.reported(incomplete, :repair, :pipe_closed).exit_code() == 141
  expect Ending.reported(incomplete, :repair, each(:printed, :lost)).exit_code() == 1
  expect Ending.reported(report_of(3, :complete), :repair, :lost).exit_code() == 101
}

test "trouble gives way to any signal but a closed pipe's" {
  expect Ending.trouble.gives_way_to(each(:int, :term, :hup))
  expect not Ending.trouble.gives_way_to(:pipe) and Ending.protected.gives_way_to(:pipe)
}
