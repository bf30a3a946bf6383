import ./parser

fn demanded_at(source: Str) -> List<Size> {
  find_demands(parser.parse("var a\n{source}"), [0]).map(demand => demand.at)
}

test demanded_at {
  "in\nstore a\ninc a\nhalt"                       => [1, 2]
  "in\nskipeq 1\nstore a\nhalt"                    => [1]
  "skipeq 1\nskipeq 2\nskipz a\ninc a\nhalt"       => [0, 3]
  "skipz a\nskipeq 1\ninc a\nhalt"                 => [0, 2]
  "top: skipeq 1\ninc a\njump top"                 => [0]
  "skipeq 1\ntop: inc a\njump top"                 => [1]
  "skipeq 1\nsub: skipeq 2\ninc a\ncall sub\nhalt" => [2]
}

// Returns the statements that get a switch, with a in bank 0, b in bank 1 and s shared.
fn switched_at(source: Str) -> List<Size> {
  parsed = parser.parse("var a\nvar b\nvar s\n{source}")
  switches = where_needed(parsed.statements, [0, 1, none])
  List.filled_by(switches.size, at => Size(at)).filter(at => switches[at] is not none)
}

test switched_at {
  "inc a\ninc b\ninc b\ninc a\nhalt"                        => [1, 3]
  "top: inc a\ninc b\njump top"                             => [0, 1]
  "inc b\ntop: inc b\njump top"                             => [0]
  "skipeq 1\ninc b\ninc b\nhalt"                            => [0]
  "skipz a\ninc b\ninc b\nhalt"                             => [1, 2]
  "call sub\ninc a\ninc b\ncall sub\ninc b\nhalt\nsub: ret" => [2]
  "call sub\ninc b\nhalt\nsub: inc b\nret"                  => [3]
  "inc b\ncall sub\nhalt\nsub: inc b\nret"                  => [0]
  "halt\ninc b\nhalt"                                       => []
}

test "a shared variable gets no switch, and leaves the bank as certain as it was" {
  expect switched_at("inc s\ninc b\ninc s\ninc b\ninc s\ninc a\nhalt") == [1, 5]
  expect switched_at("inc b\nwait: skipz s\njump wait\ninc b\nhalt") == [0]
  expect switched_at("skipz a\ninc b\ninc s\ninc b\nhalt") == [1, 3]
  expect switched_at("call sub\ninc a\ninc b\ncall sub\ninc b\nhalt\nsub: inc s\nret") == [2]
}

test "a switch goes before a skip that reads a shared variable" {
  expect switched_at("skipz s\ninc b\ninc b\nhalt") == [0]
  expect switched_at("skipeq 1\nskipz s\nskipz b\ninc s\nhalt") == [0]
  expect switched_at("skipz s\ntop: inc b\njump top") == [1]
  expect switched_at("skipz a\nskipz s\ninc b\nhalt") == [2]
}
