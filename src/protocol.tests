test "a submission has up to four packages, and a range may be a single value" {
  expect parse_request(
    "submit catch 900-1200 season 60-90 share 300;catch 5  season 0-366 share 0 "
  ) == :command(:submit([Package((900, 1200), (60, 90), 300), Package((5, 5), (0, 366), 0)]))

  one = "catch 1 season 1 share 1"
  expect parse_request("submit {one}; {one}; {one}; {one}") is :command(_)
  expect parse_request("submit {one}; {one}; {one}; {one}; {one}") fails :too_many_packages
}

test "a package that no deal could lie within is refused" {
  package =
    each("catch 9-8 season 1 share 1", "catch 9 season 2-1 share 1", "catch 1-9 season 1 share 10")
  expect parse_request("submit {package}") fails :bad_package
}

test "wrong words and numbers are refused" {
  line = each(
    "submit",
    "submit catch 9 season 1",
    "submit catch 9 season 1 share 1;",
    "submit catch 9 season 367 share 1",
    "submit catch 1000000000001 season 1 share 1",
    "submit catch 99999999999999999999 season 1 share 1",
    "submit catch -9 season 1 share 1",
    "submit catch 1-2-3 season 1 share 1",
    "submit catch 9 season 1 share +1",
    "status now",
    "show",
    "amend 1 draft 1 catch 2 season 1 shares a b=2",
    "amend 1 draft 1 catch 2 season 1 shares a=-1 b=3",
    "accept 1",
    "aside 1",
    "aside 1 a b",
    "aside 1 without",
    "aside without a",
    "aside 1 without a,b",
  )
  expect parse_request(line) fails :bad_syntax
}

test "a message can't break its line, or be empty or too long" {
  expect parse_request("say 2 Góðan  dag!") == :command(:say(2, "Góðan  dag!"))
  expect parse_request("say 2 {"x".repeat(1_000)}") is :command(_)

  message = each("", "a\rnews 9 room 1 closed", "a\u{1b}[2K", "a\u{2028}b", "x".repeat(1_001))
  expect parse_request("say 2 {message}") fails :bad_message
}

test "no line makes the parser panic" (line: List<u8>) {
  _ = parse_hello(line) catch _ {}
  _ = parse_request(line) catch _ {}
  _ = parse_mediator_request(line) catch _ {}
}

test "the mediator's requests take no spare words, and are unknown to a delegation either way" {
  line = each("call", "call -1", "call 1 2", "roll 1", "treaties 1", "adjourn now")
  expect parse_mediator_request(line) fails :bad_syntax
  expect parse_request(line) fails :unknown_command
}
