import ./samples { plain }

fn tint_after(diet: Diet, shade: genes.Level = 10) -> (Int, Int) {
  looks = Moth { name: "Ash", genes: Genes { ..plain, shade }, diet }.looks()
  (looks.shade, looks.hue)
}

test "each leaf tints a moth as its label says" {
  expect tint_after([:ivy, :ivy, :dock]) == (8, 11)
  expect tint_after([:willow, :nettle, :nettle]) == (11, 8)
  expect tint_after([:clover, :ivy, :willow]) == (10, 10)
}

test "no diet takes a moth past the end of the scale" {
  expect tint_after([:ivy, :ivy, :ivy], shade: 1) == (0, 10)
}
