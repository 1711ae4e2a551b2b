// How the page puts a moth, a diet or a refusal into words.
import ../rules/genes { Genes, Level }
import ../rules/moth { Leaf }
import ../rules/roost { Refusal }

pub fn describe(looks: Genes) -> Text {
  "{shade(looks.shade)} {hue(looks.hue)}, {markings(looks)}. Rests {angle(looks.angle)}."
}

table shade(level: Level) -> Str {
  0..=3   => "Sooty"
  4..=7   => "Dark"
  8..=12  => "Mid"
  13..=16 => "Pale"
  else    => "Chalky"
}

table hue(level: Level) -> Str {
  0..=3   => "green"
  4..=7   => "gray"
  8..=12  => "buff"
  13..=16 => "tan"
  else    => "rust"
}

fn markings(looks: Genes) -> Text {
  speckles = if looks.speckles >= 14 {
    "heavy speckles"
  } else if looks.speckles >= 6 {
    "light speckles"
  } else {
    ""
  }

  tone = if looks.bands <= 7 { "dark" } else if looks.bands >= 13 { "pale" } else { "" }
  bands = if tone.is_empty() { "" } else { "{tone} {looks.motif.name} bands" }
  parts = [bands, Text(speckles)].filter(part => not part.is_empty())
  if parts.is_empty() { "nearly plain" } else { "with {parts.join(" and ")}" }
}

table angle(hour: Int) -> Str {
  0      => "head up"
  6      => "head down"
  3 or 9 => "sideways"
  else   => "at a slant"
}

// Names each kind of leaf once, in the order that they were first eaten.
pub fn leaves(diet: [Leaf]) -> Text {
  kinds = Set.of(diet).map(kind => {
    count = diet.count(leaf => leaf == kind)
    if 1 < count < diet.size { "{kind.name} ({count})" } else { Text(kind.name) }
  })

  if kinds.size <= 1 { return kinds.join("") }
  "{kinds[..kinds.size - 1].join(", ")} and {kinds[kinds.size - 1]}"
}

pub table advice(refusal: Refusal) -> Str {
  :outside_the_areas => "A moth can't settle there. Try nearer the middle of the wall, the trunk or the posters."
  :bare_boards       => "There's no paper there. A moth needs a foot on a poster."
  :crowded           => "That's too close to another moth."
}
