import ../rules/season { Night }

// Adds up how much the lightness changes over a short step, all over a patch of the street.
fn change_by(street: Picture, across: Int, down: Int, left: Int, top: Int) -> F64 {
  var total = 0.0
  for y in top..top + 60 {
    for x in left..left + 60 {
      total += (street.at(x, y) - street.at(x + across, y + down)).lightness().abs()
    }
  }

  total
}

fn changed_share(first: Picture, other: Picture, surface: Surface) -> F64 {
  var changed = 0.0, all = 0.0
  for y in surface.top..=surface.bottom {
    for x in surface.left..=surface.right {
      all += 1.0
      if first.at(x, y) != other.at(x, y) { changed += 1.0 }
    }
  }

  changed / all
}

test "the grain runs across the brick and down the bark" {
  street = paint(1, 1)
  expect change_by(street, 0, 3, 180, 340) > 2.0 * change_by(street, 3, 0, 180, 340)
  expect change_by(street, 3, 0, 460, 420) > 2.0 * change_by(street, 0, 3, 460, 420)
}

test "only the posters change, a little as they peel and a lot when one is pasted over" {
  (first, second, fourth) = (paint(1, 1), paint(1, 2), paint(1, 4))
  expect changed_share(first, fourth, :brick) == 0.0 and changed_share(first, fourth, :bark) == 0.0
  expect 0.0 < changed_share(first, second, :posters) < 0.12
  expect changed_share(first, fourth, :posters) > 0.2
}

test "another seed gives another street" {
  (first, other) = (paint(1, 1), paint(2, 1))
  expect Surface.all.all(surface => changed_share(first, other, surface) > 0.9)
}

// Whether a color is the other in more or less light, and so has nothing mixed in.
fn is_shade_of(color: Color, other: Color) -> Bool {
  light = color.lightness() / other.lightness()
  gap = color - other * light
  0.3 < light < 1.1 and gap.red.abs() + gap.green.abs() + gap.blue.abs() < 0.001
}

// Every pixel round the edge of what a moth on this surface could cover, and a sample of the rest.
fn places_under(surface: Surface) -> List<(F64, F64)> {
  (left, right, top, bottom) =
    (surface.left - 25, surface.right + 25, surface.top - 25, surface.bottom + 25)
  var places = List<(F64, F64)>()
  for y in top..=bottom {
    for x in left..=right {
      is_edge = x == left or x == right or y == top or y == bottom
      if is_edge or (x % 9 == 0 and y % 9 == 0) { places.push((F64(x), F64(y))) }
    }
  }

  places
}

test "nothing is painted over the brick, bark or hoarding where a moth may rest" (
  seed: u32,
  night: Night,
) {
  set_time_limit(120s)
  street = Street(seed, night)
  for surface in Surface.all {
    for (x, y) in places_under(surface) {
      material = match surface {
        :brick => brick.color_at(street.noise.layer(6), x, y)
        :bark => bark.color_at(street.noise.layer(2), x, y)
        :posters => street.hoarding.color_at(x, y)
      }

      expect is_shade_of(street.color_at(x, y), material)
    }
  }
}

test "the picture has each pixel where the street says" {
  (picture, street) = (paint(7, 5), Street(7, 5))
  for (x, y) in Surface.all.flat_map(surface => places_under(surface)) {
    gap = picture.sample(x, y) - street.color_at(x, y)
    expect max(gap.red.abs(), max(gap.green.abs(), gap.blue.abs())) <= 0.5
  }
}
