import ../rules/layout { Surface }

// Adds up how much the lightness changes over a short step, all over a patch of the street.
fn change_by(street: Picture, across: Int, down: Int, left: Int, top: Int) -> F64 {
  var total = 0.0
  for y in top..top + 60 {
    for x in left..left + 60 {
      total += (street.at(x, y) - street.at(x + across, y + down)).lightness().abs()
    }
  }

  total
}

fn changed_share(first: Picture, other: Picture, surface: Surface) -> F64 {
  var changed = 0.0, all = 0.0
  for y in surface.top..=surface.bottom {
    for x in surface.left..=surface.right {
      all += 1.0
      if first.at(x, y) != other.at(x, y) { changed += 1.0 }
    }
  }

  changed / all
}

test "the grain runs across the brick and down the bark" {
  street = paint(1, 1)
  expect change_by(street, 0, 3, 180, 340) > 2.0 * change_by(street, 3, 0, 180, 340)
  expect change_by(street, 3, 0, 460, 420) > 2.0 * change_by(street, 0, 3, 460, 420)
}

test "only the posters change, a little as they peel and a lot when one is pasted over" {
  (first, second, fourth) = (paint(1, 1), paint(1, 2), paint(1, 4))
  expect changed_share(first, fourth, :brick) == 0.0 and changed_share(first, fourth, :bark) == 0.0
  expect 0.0 < changed_share(first, second, :posters) < 0.12
  expect changed_share(first, fourth, :posters) > 0.2
}

test "another seed gives another street" {
  (first, other) = (paint(1, 1), paint(2, 1))
  expect Surface.all.all(surface => changed_share(first, other, surface) > 0.9)
}
