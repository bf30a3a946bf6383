fn demanded_at(source: Str) -> List<Size> {
  find_demands(firmware.parse("var a\n{source}")).map(demand => demand.at)
}

test demanded_at {
  "in\nstore a\ninc a\nhalt"                       => [1, 2]
  "in\nskipeq 1\nstore a\nhalt"                    => [1]
  "skipeq 1\nskipeq 2\nskipz a\ninc a\nhalt"       => [0, 3]
  "skipz a\nskipeq 1\ninc a\nhalt"                 => [0, 2]
  "top: skipeq 1\ninc a\njump top"                 => [0]
  "skipeq 1\ntop: inc a\njump top"                 => [1]
  "skipeq 1\nsub: skipeq 2\ninc a\ncall sub\nhalt" => [2]
}

// Returns the statements that get a switch, with a in bank 0 and b in bank 1.
fn switched_at(source: Str) -> List<Size> {
  parsed = firmware.parse("var a\nvar b\n{source}")
  switches = where_needed(parsed.statements, [0, 1])
  List.filled_by(switches.size, at => Size(at)).filter(at => switches[at] is not none)
}

test switched_at {
  "inc a\ninc b\ninc b\ninc a\nhalt"                        => [1, 3]
  "top: inc a\ninc b\njump top"                             => [0, 1]
  "inc b\ntop: inc b\njump top"                             => [0]
  "skipeq 1\ninc b\ninc b\nhalt"                            => [0]
  "skipz a\ninc b\ninc b\nhalt"                             => [1, 2]
  "call sub\ninc a\ninc b\ncall sub\ninc b\nhalt\nsub: ret" => [2]
  "call sub\ninc b\nhalt\nsub: inc b\nret"                  => [3]
  "inc b\ncall sub\nhalt\nsub: inc b\nret"                  => [0]
  "halt\ninc b\nhalt"                                       => []
}
