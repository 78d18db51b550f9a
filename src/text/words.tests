import ./source { Source }

test "quoted text ends on its own line" {
  source = Source.new("\u{FEFF} \"Café # 1\" \"open\nend\"")
  var input = source.scanner()
  expect read_quoted(edit input) == "Café # 1"
  expect read_quoted(edit input) fails ParseError { line: 1, .. }
}
