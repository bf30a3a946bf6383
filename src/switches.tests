fn demanded_at(source: Str) -> List<Size> {
  find_demands(firmware.parse("var a\n{source}").statements).map(demand => demand.at)
}

test demanded_at {
  "in\nstore a\ninc a\nhalt"                       => [1, 2]
  "in\nskipeq 1\nstore a\nhalt"                    => [1]
  "skipeq 1\nskipeq 2\nskipz a\ninc a\nhalt"       => [0, 3]
  "skipz a\nskipeq 1\ninc a\nhalt"                 => [0, 2]
  "top: skipeq 1\ninc a\njump top"                 => [0]
  "skipeq 1\ntop: inc a\njump top"                 => [1]
  "skipeq 1\nsub: skipeq 2\ninc a\ncall sub\nhalt" => [2]
}
