test "a name keeps all that can be seen of it" {
  expect read_name(" Łeba\u{a0}\t7\u{200b} ") == "Łeba 7"
  expect read_name("کهربا\u{200c}ها") == "کهربا\u{200c}ها"
  expect read_name(each("", " \u{a0}", "\u{feff}\u{200b}")) is none
}
