// What a moth inherits, and how two parents pass it on.
import json { Json }
import random { Rng }

pub const top_level = 20
pub const middle_level = 10

// The furthest that a gene can drift in one generation.
const max_drift = 2

// One egg in this many has a motif that may be neither parent's.
const new_motif_odds = 8

pub type Level = Int where 0 <= it <= top_level

// The way that a resting moth's head points, as on a clock face, where 0 is straight up.
pub type Hour = Int where 0 <= it < 12

// The line that the bands follow from one wing tip to the other.
pub type Motif = straight | wavy | zigzag | arched | swept
pub Motif is Json

pub data Genes {
  shade: Level,  // This runs from sooty to chalky.
  hue: Level,    // This runs from moss green, through gray and buff, to rust.
  bands: Level,  // Bands are dark below the middle level and pale above it.
  spacing: Level,
  speckles: Level,
  motif: Motif,
  angle: Hour,
}

pub Genes is Json

// A moth from outside the family may have any genes.
pub fn wild(edit rng: Rng) -> Genes {
  Genes {
    shade: rng.between(2, 18),
    hue: rng.between(0, top_level),
    bands: rng.between(0, top_level),
    spacing: rng.between(0, top_level),
    speckles: rng.between(0, top_level),
    motif: any_motif(edit rng),
    angle: rng.below(12),
  }
}

// How chance falls for one gene: which parent it comes from, and how far it drifts.
data Toss { is_mothers: Bool, drift: Int where -max_drift <= it <= max_drift }

// How chance falls for one egg. It's drawn without a look at the parents.
data Luck {
  is_mothers_motif: Bool,
  shade: Toss,
  hue: Toss,
  bands: Toss,
  spacing: Toss,
  speckles: Toss,
  new_motif: Motif?,
  is_mothers_angle: Bool,
  turn: Int where -1 <= it <= 1,
}

// Each gene comes whole from one parent or the other, and is never an average. That lets a breeder
// join one moth's color to another's bands.
pub fn cross(mother: Genes, father: Genes, edit rng: Rng) -> Genes {
  claim takes_after(result, mother, father)
  claim is_next_egg(result, mother, father, old rng)
  claim identical(rng, next_luck(old rng).1)

  (luck, rest) = next_luck(rng)
  rng = rest
  angle = if luck.is_mothers_angle { mother.angle } else { father.angle }
  Genes {
    shade: inherit(mother.shade, father.shade, luck.shade),
    hue: inherit(mother.hue, father.hue, luck.hue),
    bands: inherit(mother.bands, father.bands, luck.bands),
    spacing: inherit(mother.spacing, father.spacing, luck.spacing),
    speckles: inherit(mother.speckles, father.speckles, luck.speckles),
    motif: luck.new_motif else if luck.is_mothers_motif { mother.motif } else { father.motif },
    angle: (angle + luck.turn).floor_mod(12),
  }
}

// The generator after it has given this many eggs their luck.
pub spec fn after_eggs(rng: Rng, count: Int) -> Rng {
  if count <= 0 { rng } else { next_luck(after_eggs(rng, count - 1)).1 }
}

// This is the egg that these two lay with the generator's next luck.
pub spec fn is_next_egg(egg: Genes, mother: Genes, father: Genes, rng: Rng) -> Bool {
  follows(egg, mother, father, next_luck(rng).0)
}

// Each gene is that of the parent whom its own toss picked, moved by just its own drift.
spec fn follows(child: Genes, mother: Genes, father: Genes, luck: Luck) -> Bool {
  motif = if luck.is_mothers_motif { mother.motif } else { father.motif }
  angle = if luck.is_mothers_angle { mother.angle } else { father.angle }
  is_tossed(child.shade, mother.shade, father.shade, luck.shade)
    and is_tossed(child.hue, mother.hue, father.hue, luck.hue)
    and is_tossed(child.bands, mother.bands, father.bands, luck.bands)
    and is_tossed(child.spacing, mother.spacing, father.spacing, luck.spacing)
    and is_tossed(child.speckles, mother.speckles, father.speckles, luck.speckles)
    and child.motif == (luck.new_motif else motif)
    and child.angle == (angle + 12 + luck.turn) % 12
}

spec fn is_tossed(level: Int, mothers: Int, fathers: Int, toss: Toss) -> Bool {
  level == max(0, min(20, (if toss.is_mothers { mothers } else { fathers }) + toss.drift))
}

pub spec fn takes_after(child: Genes, mother: Genes, father: Genes) -> Bool {
  is_near_either(child.shade, mother.shade, father.shade)
    and is_near_either(child.hue, mother.hue, father.hue)
    and is_near_either(child.bands, mother.bands, father.bands)
    and is_near_either(child.spacing, mother.spacing, father.spacing)
    and is_near_either(child.speckles, mother.speckles, father.speckles)
    and (is_within_an_hour(child.angle, mother.angle)
      or is_within_an_hour(child.angle, father.angle))
}

spec fn is_near_either(level: Int, first: Int, second: Int) -> Bool {
  -2 <= level - first <= 2 or -2 <= level - second <= 2
}

spec fn is_within_an_hour(first: Int, second: Int) -> Bool {
  -1 <= first - second <= 1 or first - second == 11 or second - first == 11
}

// Moves a level up or down, and stops at the end of the scale.
pub fn shifted(level: Level, steps: Int) -> Level { (level + steps).clamp(0, top_level) }

fn inherit(mothers: Level, fathers: Level, toss: Toss) -> Level {
  shifted(if toss.is_mothers { mothers } else { fathers }, toss.drift)
}

// Gives the next egg's luck, and the generator for the eggs after it.
fn next_luck(before: Rng) -> (Luck, Rng) {
  var rng = copy before
  luck = Luck {
    is_mothers_motif: rng.below(2) == 0,
    shade: Toss(edit rng),
    hue: Toss(edit rng),
    bands: Toss(edit rng),
    spacing: Toss(edit rng),
    speckles: Toss(edit rng),
    new_motif: if rng.below(new_motif_odds) == 0 { any_motif(edit rng) } else { none },
    is_mothers_angle: rng.below(2) == 0,
    turn: slight_turn(rng.below(6)),
  }

  (luck, rng)
}

fn Toss.new(edit rng: Rng) -> Toss {
  Toss { is_mothers: rng.below(2) == 0, drift: rng.between(-max_drift, max_drift) }
}

// Four moths in six rest just as their parent did.
table slight_turn(roll: Int) -> Int {
  0    => -1
  1    => 1
  else => 0
}

fn any_motif(edit rng: Rng) -> Motif { Motif.all[rng.below(Motif.all.size)] }
