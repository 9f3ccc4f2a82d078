// Slips in writing a design, which the command refuses.
import server/scenarios
import ../main { expect_printout, expect_refusal, small }

test "a comment can't hide the line after it" with scenarios {
  more = "# Every model has one.\u{2028}standard tail-light\n"
  expect_refusal([small, more], "b:1: lines have to end in LF or CR LF")
}

test "two signals aren't sent to what reads as one cavity" with scenarios {
  (twin, message) = each(
    ("1\u{200b}", "this line has the invisible character U+200B"),
    ("1\u{200d}", "pin USB.1\u{200d} could be mistaken for pin USB.1, which is already declared"),
  )
  more = "connector USB at neck housing A\npin 1 12V\npin {twin} GND\n"
    + "equipment usb\ndraws 1A USB.1 USB.{twin}\nmodel U usb\n"
  expect_refusal([small, more], "b:3: {message}")
}

test "one model doesn't seem to take two harnesses" with scenarios {
  expect_refusal(
    [small, "model S-1 led\nmodel S\u{2011}1 halogen tail-light\n"],
    "b:2: model S\u{2011}1 could be mistaken for model S-1, which is already declared",
  )
}

const cut_short = "this line doesn't end in LF or CR LF, so the file may be cut short; if the file is whole, end the line"

test "a model doesn't lose its tail light to a file that's cut short" with scenarios {
  expect_refusal([small[..small.size - 12]], "a:36: {cut_short}")
}

test "an earlier file that's cut short is refused, even in a comment" with scenarios {
  (tables, some(rest)) = small.cut_text("\n\n") else panic("a blank line follows the tables")
  expect_refusal(["{tables}\n# Thicker wire, for the", rest], "a:5: {cut_short}")
}

test "a model doesn't lose its headlight to a missing name" with scenarios {
  expect_refusal(
    [small.replace("Tour ", "")],
    "a:36: halogen is an item of equipment, so it can't name a model; put the model's name first",
  )
}

test "a model doesn't lose its headlight to a zero-width space" with scenarios {
  expect_refusal(
    [small.replace("Tour ", "Tour\u{200b}")],
    "a:36: this line has the invisible character U+200B",
  )
}

test "a design that only comes close to some slips gets its sheets" with scenarios {
  fuse = "fuse 12V at deck toward tail  # no model has the tail\u{200b}light yet\n"
  models = "model S\u{2011}1 led\nmodel S一1 led\nmodel Halogen halogen\nmodel 葛\u{e0100} led"
  lines = small
    .replace("black\n", "black\nslack fuse 20mm\nrating 5A carries 4A\n{fuse}")
    .replace("model Tour halogen tail-light", models)
    .replace("\n", "\r\n")
  expect_printout(["\u{feff}{lines}", ""], "near-slips")
}
