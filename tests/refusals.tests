// A refusal's text goes in a log, though a stranger chose the name in it.

import webform { BadSubmission, Fault, Field, Form }
import ./outcomes { refused }

fn refusal_of(body: Str) -> Text {
  form = Form.new("f", [Field.text("name", "Name")])
  "{refused(form, body)}"
}

test "a forged name can't start a line or send a terminal's code" {
  expect refusal_of("f.name=Ann&f.x%0AOrder+paid%1B%5B2J=1")
    == "'f.x\u{fffd}Order paid\u{fffd}[2J' isn't part of the form"
  expect refusal_of("f.x%0Ay=%E9") == "'f.x\u{fffd}y' isn't UTF-8"
}

test "a long name is cut short" {
  expect refusal_of("f.name=Ann&f.{"x".repeat(1_000_000)}=1")
    == "'f.{"x".repeat(498)}...' isn't part of the form"
}

test "a forged name can't turn the text around" {
  expect refusal_of("f.name=Ann&f.x%E2%80%AEy=1") == "'f.x\u{fffd}y' isn't part of the form"
}

test "a name of 500 bytes is shown whole, and a longer one isn't cut inside a character" {
  start = "f.{"x".repeat(496)}"
  expect refusal_of("f.name=Ann&{start}é=1") == "'{start}é' isn't part of the form"
  expect refusal_of("f.name=Ann&{start}xé=1") == "'{start}x...' isn't part of the form"
}

test "an ordinary name is given as it was sent" {
  name = each("f.x", "f.né[0] it's\\", "f.{"x".repeat(198)}")
  expect refusal_of("f.name=Ann&{name}=1") == "'{name}' isn't part of the form"
}

fn check_one_line(name: Str, fault: Fault) {
  text = "{BadSubmission { name, fault }}"
  expect text.size < 2000
  for c in text.chars {
    expect Int(c) is not 0..=0x1f | 0x7f..=0x9f | 0x2028 | 0x2029
  }
}

test "any refusal is one short line" (name: Text, times: u8, fault: Fault) {
  check_one_line(name.repeat(times), fault)
}

test "so is one whose name is all control characters" {
  for code in 0..=0x2029 {
    c = Char.of(u32(code)) else panic("that's a character")
    check_one_line("{c}".repeat(2000), :over_allowance)
  }
}
