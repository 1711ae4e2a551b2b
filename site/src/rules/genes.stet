// What a moth inherits, and how two parents pass it on.
import json { Json }
import random { Rng }

pub const top_level = 20
pub const middle_level = 10

// The furthest that a gene can drift in one generation.
const max_drift = 2

// One egg in this many has a motif that may be neither parent's.
const new_motif_odds = 8

pub type Level = Int where 0 <= it <= top_level

// The way that a resting moth's head points, as on a clock face, where 0 is straight up.
pub type Hour = Int where 0 <= it < 12

// The line that the bands follow from one wing tip to the other.
pub type Motif = straight | wavy | zigzag | arched | swept
pub Motif is Json

pub data Genes {
  shade: Level,  // This runs from sooty to chalky.
  hue: Level,    // This runs from moss green, through gray and buff, to rust.
  bands: Level,  // Bands are dark below the middle level and pale above it.
  spacing: Level,
  speckles: Level,
  motif: Motif,
  angle: Hour,
}

pub Genes is Json

// A moth from outside the family may have any genes.
pub fn wild(edit rng: Rng) -> Genes {
  Genes {
    shade: rng.between(2, 18),
    hue: rng.between(0, top_level),
    bands: rng.between(0, top_level),
    spacing: rng.between(0, top_level),
    speckles: rng.between(0, top_level),
    motif: any_motif(edit rng),
    angle: rng.below(12),
  }
}

// Each gene comes whole from one parent or the other, and is never an average. That lets a breeder
// join one moth's color to another's bands.
pub fn cross(mother: Genes, father: Genes, edit rng: Rng) -> Genes {
  claim takes_after(result, mother, father)

  motif = either(mother.motif, father.motif, edit rng)
  Genes {
    shade: inherit(mother.shade, father.shade, edit rng),
    hue: inherit(mother.hue, father.hue, edit rng),
    bands: inherit(mother.bands, father.bands, edit rng),
    spacing: inherit(mother.spacing, father.spacing, edit rng),
    speckles: inherit(mother.speckles, father.speckles, edit rng),
    motif: if rng.below(new_motif_odds) == 0 { any_motif(edit rng) } else { motif },
    angle: turn_slightly(either(mother.angle, father.angle, edit rng), edit rng),
  }
}

pub spec fn takes_after(child: Genes, mother: Genes, father: Genes) -> Bool {
  is_near_either(child.shade, mother.shade, father.shade)
    and is_near_either(child.hue, mother.hue, father.hue)
    and is_near_either(child.bands, mother.bands, father.bands)
    and is_near_either(child.spacing, mother.spacing, father.spacing)
    and is_near_either(child.speckles, mother.speckles, father.speckles)
    and (is_within_an_hour(child.angle, mother.angle)
      or is_within_an_hour(child.angle, father.angle))
}

spec fn is_near_either(level: Int, first: Int, second: Int) -> Bool {
  -2 <= level - first <= 2 or -2 <= level - second <= 2
}

spec fn is_within_an_hour(first: Int, second: Int) -> Bool {
  -1 <= first - second <= 1 or first - second == 11 or second - first == 11
}

// Moves a level up or down, and stops at the end of the scale.
pub fn shifted(level: Level, steps: Int) -> Level { (level + steps).clamp(0, top_level) }

fn inherit(first: Level, second: Level, edit rng: Rng) -> Level {
  level = either(first, second, edit rng)
  shifted(level, rng.between(-max_drift, max_drift))
}

// Four moths in six rest just as their parent did.
fn turn_slightly(angle: Hour, edit rng: Rng) -> Hour {
  match rng.below(6) {
    0 => (angle + 11) % 12
    1 => (angle + 1) % 12
    else => angle
  }
}

fn either<T: Copy>(first: T, second: T, edit rng: Rng) -> T {
  if rng.below(2) == 0 { first } else { second }
}

fn any_motif(edit rng: Rng) -> Motif { Motif.all[rng.below(Motif.all.size)] }
