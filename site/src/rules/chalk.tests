const tonight = Street(3, 2)

fn at(x: Int, y: Int) -> Point { Point { x, y } }

fn chalked(spots: [Point]) -> Chalk {
  var chalk = Chalk()
  for spot in spots { chalk.add(spot, tonight) }
  chalk
}

test "a pick goes to a mark that's 12 pixels off, and not to one that's 13" {
  chalk = chalked([at(200, 300)])
  expect [at(212, 300), at(208, 308), at(213, 300), at(209, 309)].map(pick => chalk.spot_for(pick))
    == [at(200, 300), at(200, 300), at(213, 300), at(209, 309)]
  expect not chalk.can_add(at(212, 300), tonight) and chalk.can_add(at(213, 300), tonight)
}

test "of two marks a pick goes to the nearer, or on a tie the earlier" {
  chalk = chalked([at(220, 300), at(200, 300)])
  expect [209, 210, 211].map(x => chalk.spot_for(at(x, 300)).x) == [200, 220, 220]
}

test "a near miss is drawn in as at dusk, and on to a mark that's close to where it lands" {
  expect Chalk().spot_for(at(410, 300)) == at(432, 300)
  expect Chalk().spot_for(at(391, 300)) == at(391, 300)
  expect chalked([at(444, 300)]).spot_for(at(410, 300)) == at(444, 300)

  // The second mark is nearer to where this pick would be drawn, but the first is nearer to it.
  expect chalked([at(432, 309), at(438, 297)]).spot_for(at(425, 300)) == at(432, 309)
}

test "there are six marks, and none is spent on the sky, bare boards or another mark" {
  wasted = [at(700, 40), at(730, 335), at(100, 200)]
  row = List.filled_by(7, step => at(100 + 20 * step, 200))
  chalk = chalked(row[..1] + wasted + row[1..])
  expect chalk.marks == row[..6] and chalk.left() == 0
}

test "a save is refused if it has a seventh mark, or one in the sky or on another" {
  saved = json.encode(chalked(List.filled_by(6, step => at(100 + 20 * step, 200))))
  expect json.try_decode<Chalk>(saved) is not none
  for damage in [`"x":300,"y":200},{"x":100,"y":200`, `"x":100,"y":20`, `"x":110,"y":200`] {
    expect json.try_decode<Chalk>(saved.replace(`"x":100,"y":200`, damage)) is none
  }
}
