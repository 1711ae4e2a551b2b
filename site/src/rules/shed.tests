import ./samples { plain_moths }

fn shed_of(count: Size) -> Shed { Shed(plain_moths(count).map(moth => Adult { moth })) }

test "a moth can't pair with itself, a stranger or a second mate" {
  var shed = shed_of(4)
  expect not shed.pair(0, 0) and not shed.pair(0, 4) and not shed.pair(-1, 0)
  expect shed.pair(0, 1)
  expect not shed.pair(1, 2) and not shed.pair(2, 0)
  expect shed.pairs == [Pair { mother: 0, father: 1 }]
}

test "parting a pair frees both moths and their box" {
  var shed = shed_of(8)
  expect shed.pair(0, 1) and shed.pair(2, 3) and shed.pair(4, 5)
  expect not shed.pair(6, 7)
  shed.part(7)
  expect shed.is_full()
  shed.part(3)
  expect shed.pair(2, 7)
  expect shed.pairs.map(pair => (pair.mother, pair.father)) == [(0, 1), (4, 5), (2, 7)]
}
