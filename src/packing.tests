test "a packed horizon reads back, and its wedge's mark counts only for a sun in that wedge" {
  (angle, is_uncertain, wedge_has_hole) = (each(0, 1, 9000), each(false, true), each(false, true))
  (packed, level) = (pack(angle, is_uncertain, wedge_has_hole), pack(0, false, false))
  horizon = Horizon { angle: u16(angle), is_uncertain }
  expect unpack(packed) == horizon
  expect toward_sun(packed, packed, false) == horizon and toward_sun(level, packed, true) == horizon
  expect toward_sun(packed, level, true).is_uncertain == (is_uncertain or wedge_has_hole)
}

test "a raised horizon has the higher angle, and only its own marks" {
  expect raised(pack(10, true, false), pack(20, false, true)) == pack(20, true, false)
  expect raised(pack(20, false, true), pack(each(10, 20), true, true)) == pack(20, false, true)
}
