import ./examples { reads, writes }

test "only a size above all earlier ones is growth" {
  var greatest = Greatest.new()
  expect greatest.note([writes("a", 0), reads("b", 500)]) is none
  expect greatest.note([writes("a", 100)]) == writes("a", 100)
  expect greatest.note([writes("a", 20)]) is none
  expect greatest.note([]) is none
  expect greatest.note([writes("a", 100)]) is none
  expect greatest.note([writes("a", 100), writes("c", 1)]) == writes("c", 1)
  expect greatest.note([writes("a", 101)]) == writes("a", 101)
}
