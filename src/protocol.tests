fn is_lone_rest(line: Str) -> Bool {
  parse_command(line) is :switch(timing, parts) and ensemble.is_lone_rest(timing, parts)
}

test "a bare rest for one voice is a lone rest, however it's spaced" {
  expect is_lone_rest(each("1 SET drums = ~", "1 set drums=~", " 1  SET  drums  =\t~  "))
}

test "no other SET is, even if it's silent" {
  parts = each(
    "drums = bd",
    "drums = ~ ~",
    "drums = ~, ~",
    "drums = ~*1",
    "drums = [~]",
    "drums = <~>",
    "drums = ~; bass = ~",
    "drums = ~; bass = c2",
    "drums = bd; bass = ~",
    "drums = ~; drums = ~",
  )
  expect not is_lone_rest("1 SET {parts}")
}

test "nor is a cued rest" {
  expect not is_lone_rest(each("1 CUE 0 drums = ~", "1 CUE %1 drums = ~"))
}

test "a rest with a mistake beside it is refused" {
  expect parse_command(each("1 SET drums = ~;", "1 SET bass; drums = ~", "1 SET = ~")) fails :usage(
    _
  )
}
