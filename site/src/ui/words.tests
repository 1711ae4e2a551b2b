import ../rules/samples { plain }

expect describe(plain) == "Mid buff, nearly plain. Rests head up."

expect describe(Genes { ..plain, shade: 2, hue: 19, bands: 16, motif: :wavy, angle: 9 })
  == "Sooty rust, with pale wavy bands. Rests sideways."

expect describe(Genes { ..plain, shade: 14, hue: 1, bands: 2, speckles: 17, angle: 4 })
  == "Pale green, with dark straight bands and heavy speckles. Rests at a slant."

expect leaves([:ivy, :ivy, :ivy]) == "ivy"
expect leaves([:ivy, :dock]) == "ivy and dock"
expect leaves([:ivy, :dock, :ivy]) == "ivy (2) and dock"
expect leaves([:dock, :ivy, :ivy]) == "dock and ivy (2)"
expect leaves([:willow, :ivy, :dock]) == "willow, ivy and dock"
