// The caterpillars that each pair has left, and what they have eaten.
import json { Json }
import random { Rng }
import ./genes { Genes, after_eggs, is_next_egg, takes_after }
import ./moth { Diet, Leaf, meals_to_grow }
import ./shed { Adult, Shed }

pub const clutch_size = 4

pub type Clutch {
  pub readonly mother: Adult,
  pub readonly father: Adult,
  pub readonly eggs: List<Genes>,
  pub readonly diet: Diet,
}
  claim @eggs.size == clutch_size
  // This is about the parents' genes, so what they ate can't be passed on.
  claim every egg in @eggs { takes_after(egg, @mother.moth.genes, @father.moth.genes) }

pub Clutch is Json

fn Clutch.new(mother: Adult, father: Adult, edit rng: Rng) -> Clutch {
  claim result.mother == mother and result.father == father and result.diet.is_empty()
  claim result.is_bred_with(old rng) and identical(rng, after_eggs(old rng, 4))

  var eggs = List<Genes>()
  for _ in 0..clutch_size {
    invariant identical(rng, after_eggs(old rng, eggs.size))

    eggs.push(genes.cross(mother.moth.genes, father.moth.genes, edit rng))
  }

  Clutch { mother, father, eggs, diet: [] }
}

// Each egg is a cross of both parents, with luck of its own.
spec fn Clutch.is_bred_with(self, rng: Rng) -> Bool {
  every at, egg in @eggs {
    is_next_egg(egg, @mother.moth.genes, @father.moth.genes, after_eggs(rng, at))
  }
}

// The generator after this many clutches have been laid.
spec fn after_clutches(rng: Rng, count: Int) -> Rng {
  if count <= 0 { rng } else { after_eggs(after_clutches(rng, count - 1), 4) }
}

pub fn Clutch.is_grown(self) -> Bool { @diet.size == meals_to_grow }

// This is the same clutch as `before`, which has eaten as many of the leaves as it had room for.
pub spec fn Clutch.has_eaten(self, before: Clutch, leaves: [Leaf]) -> Bool {
  @mother == before.mother
    and @father == before.father
    and @eggs == before.eggs
    and @diet == before.diet + leaves[..min(leaves.size, 3 - before.diet.size)]
}

// Caterpillars that have spun their cocoons eat nothing more.
pub fn Clutch.feed(edit self, leaf: Leaf) {
  claim @has_eaten(old self, [leaf])

  if not @is_grown() { @diet.push(leaf) }
}

// Each pair has laid one clutch, which hasn't eaten yet.
pub spec fn are_laid_in(clutches: [Clutch], shed: Shed, rng: Rng) -> Bool {
  clutches.size == shed.pairs.size and every at, clutch in clutches {
    clutch.mother == shed.adults[shed.pairs[at].mother]
      and clutch.father == shed.adults[shed.pairs[at].father]
      and clutch.diet.is_empty()
      and clutch.is_bred_with(after_clutches(rng, at))
  }
}

pub fn lay_eggs(shed: Shed, edit rng: Rng) -> List<Clutch> {
  claim are_laid_in(result, shed, old rng)

  var clutches = List<Clutch>()
  for pair in shed.pairs {
    invariant identical(rng, after_clutches(old rng, clutches.size))

    clutches.push(Clutch(shed.adults[pair.mother], shed.adults[pair.father], edit rng))
  }

  clutches
}
