// These tests run the real main on a simulated machine. Those in command/ do too, with these
// helpers.
import server/scenarios { CommandResult, count_files_containing, read_file, run_command }

pub const small: Str = embed "../example/small.txt"
pub const company: Str = embed "../example/company.txt"
pub const scooter: Str = embed "../example/scooter.txt"
const lamp: Str = embed "../example/lamp.txt"
const readme: Str = embed "../README.md"

// small.out was checked by hand against its design.
const printouts = embed "../test/printouts/"

fn printout(name: Str) -> Text {
  (_, contents) =
    printouts.first_where(((file, _)) => file == "{name}.out") else panic("there's no {name}.out")
  contents.utf8_lossy()
}

// Runs `scene` on a machine that has the tool, and a design's files. They're named a, b, c and so
// on, and `scene` gets those names as they'd be typed.
pub fn with_design(files: [Str], scene: fn(Str)) {
  names = List.filled_by(files.size, at => "{Char(u8('a' + at))}")
  on_disk = List.filled_by(files.size, at => (names[at][..], files[at].bytes))
  scenarios.run(main, autostart: false, files: on_disk, () => scene(names.join(" ")))
}

// The design's sheets are printed just as test/printouts has them, under this name.
pub fn expect_printout(files: [Str], name: Str) {
  with_design(files, names => {
    expect run_command(names) == CommandResult { stdout: printout(name) }
  })
}

// The design is refused with this message, and nothing is printed or saved.
pub fn expect_refusal(files: [Str], message: Str) {
  refusal = CommandResult { exit_code: 1, stderr: "harness: {message}\n" }
  with_design(files, names => {
    expect run_command(names) == refusal
    expect run_command("{names} --out o") == refusal and read_file("o/harnesses.csv") is none
    expect count_files_containing("\u{feff}") == 0
  })
}

test "the README's example runs as it's shown" with scenarios {
  expect readme.contains("```\n{lamp}```") and readme.contains("```\n{printout("lamp")}```")
  expect_printout([lamp], "lamp")
}

test "the small design's sheets are printed" with scenarios { expect_printout([small], "small") }

test "the folding scooter's sheets are printed" with scenarios {
  expect_printout([company, scooter], "scooter")
}

test "a design may be spread over many files" with scenarios {
  paragraphs = small.split_text("\n\n").map(paragraph => "{paragraph}\n")
  expect_printout(paragraphs, "small")
}

test "a mistake in one model stops the sheets for all of them" with scenarios {
  (more, message) = each(
    ("\nmodel 大 喇叭\n", "b:2: equipment 喇叭 hasn't been declared before this line"),
    (
      "equipment heater\ndraws 7.9A HEAD.1 HEAD.2\nmodel Hot heater tail-light\n",
      "model Hot: the 12V wire between the splice at deck and POWER.1 carries 8.1A, and no gauge is rated for that",
    ),
    (
      "connector HORN at neck housing A\npin 1 GND\nequipment horn\ndraws 7.601A HORN.1\nmodel Loud horn led\n",
      "model Loud: the GND wire between the splice at neck and POWER.2 carries 8.001A, and no gauge is rated for that",
    ),
    (
      "signal 5V pink\nconnector USB at neck housing A\npin 1 5V\nequipment usb\ndraws 1A USB.1\nmodel U usb\n",
      "model U: USB.1 draws 1A, but nothing supplies 5V",
    ),
  )
  expect_refusal([small, more], message)
}

test "a wire of no length is explained" with scenarios {
  expect_refusal(
    [small.replace("25mm", "0mm").replace("splice 10mm", "splice 0mm")],
    "model Tour: the 12V wire between the splice at deck and POWER.1 would be 0mm long, so it needs some slack",
  )
}

test "a wrong command line, or a file that can't be read, exits with 2" with scenarios {
  with_design([small], _ => {
    expect run_command("x")
      == CommandResult { exit_code: 2, stderr: "harness: x: no such file or folder\n" }
    expect run_command("").exit_code == 2
    expect run_command("--help").stdout.contains("usage")
  })
}
