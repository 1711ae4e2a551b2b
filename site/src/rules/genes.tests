import random

const dark = Genes { shade: 0, hue: 3, bands: 3, spacing: 3, speckles: 3, motif: :wavy, angle: 0 }

const pale = Genes {
  shade: 20,
  hue: 17,
  bands: 17,
  spacing: 17,
  speckles: 17,
  motif: :swept,
  angle: 6,
}

fn brood(size: Size) -> List<Genes> {
  var rng = random.new(1)
  List.filled_by(size, _ => cross(dark, pale, edit rng))
}

test "each parent passes on each gene about half of the time" {
  eggs = brood(400)
  from_dark = [
    eggs.count(egg => egg.shade < 10),
    eggs.count(egg => egg.hue < 10),
    eggs.count(egg => egg.bands < 10),
    eggs.count(egg => egg.spacing < 10),
    eggs.count(egg => egg.speckles < 10),
    eggs.count(egg => egg.motif == :wavy),
    eggs.count(egg => egg.angle is 11 | 0 | 1),
  ]

  expect from_dark.all(count => 150 < count < 250)
}

test "one parent's shade can meet the other's bands" {
  expect brood(40).any(egg => egg.shade < 10 and egg.bands > 10)
}

test "genes drift, so a family can reach what neither parent had" {
  eggs = brood(400)
  expect Set.of(eggs.map(egg => egg.hue)).size == 10
  expect eggs.any(egg => egg.angle == 11) and eggs.any(egg => egg.angle == 7)
  expect 10 < eggs.count(egg => egg.motif is not :wavy | :swept) < 60
}

test "no gene is tied to another, so any of the 128 mixes of two parents can hatch" {
  mixes = brood(2000).map(
    egg => [
      egg.shade < 10,
      egg.hue < 10,
      egg.bands < 10,
      egg.spacing < 10,
      egg.speckles < 10,
      egg.motif == :wavy,
      egg.angle is 11 | 0 | 1,
    ].list()
  )

  expect Set.of(mixes).size == 128
}
