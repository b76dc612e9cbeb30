// These tests run the real main on a simulated machine.
import server/scenarios {
  CommandResult, check_all_or_nothing, read_file_bytes, run_command, write_file,
}
import ./samples { noise }

// Ten blocks of 64 bytes, and one of 10.
const original: List<u8> = noise(650)

// Starts with the original in `file`, and a sidecar with three parity blocks in `side`.
fn with_sidecar(scene: fn()) {
  scenarios.run(main, autostart: false, files: [("file", original)], () => {
    expect run_command("protect file -o side -b 64 -p 3") == CommandResult {
      stdout: "The file has 11 blocks of 64 bytes. The sidecar has 3 parity blocks.\n",
    }

    scene()
  })
}

fn refusal(message: Str) -> CommandResult {
  CommandResult { exit_code: 2, stderr: "mend: {message}\n" }
}

test "protect chooses a block size, and rounds a share of parity up" with scenarios {
  with_sidecar(() => {
    expect run_command("protect file -o a").stdout
      == "The file has 6 blocks of 128 bytes. The sidecar has 1 parity block.\n"
    expect run_command("protect file -o b -p 51%").stdout.ends_with("has 4 parity blocks.\n")
  })
}

test "protect refuses what it can't do, and writes nothing" with scenarios {
  with_sidecar(() => {
    write_file("large", List.filled(64 * 32768 + 1, u8(0)))
    expect run_command("protect nothing -o a") == refusal("\"nothing\": no such file or folder")
    expect run_command("protect file -o file") == refusal("\"file\": it already exists")
    expect run_command("protect large -o a -b 64")
      == refusal("this file needs a --block-size of at least 128, to fit in 32768 blocks")
    expect run_command("protect file -o a --first-parity 32767 -p 2")
      == refusal("--first-parity and --parity add up to more than 32768")
    for option in ["-b 0", "-b 100", "-p 101%", "-p 32769", "-p x", "--first-parity 32768"] {
      expect run_command("protect file -o a {option}").exit_code == 2
    }

    expect read_file_bytes("a") is none and read_file_bytes("file") == original
  })
}

test "whatever fails, a sidecar is whole or isn't there" with scenarios {
  with_sidecar(() => check_all_or_nothing("protect file -o new"))
}
