// The caterpillars that each pair has left, what they have eaten, and which are to be kept.
import json { Json }
import random { Rng }
import ./genes { Genes, after_eggs, is_next_egg, takes_after }
import ./moth { Diet, Leaf, Moth, meals_to_grow }
import ./shed { Adult, Shed }

pub const clutch_size = 8
pub const kept_per_pair = 4

pub type Clutch {
  pub readonly mother: Adult,
  pub readonly father: Adult,
  pub readonly eggs: List<Genes>,
  pub readonly diet: Diet,
  pub readonly kept: Set<Int> = Set.of([0, 1, 2, 3]),  // These are positions in `eggs`.
}
  // A clutch in an older save has four.
  claim @eggs.size == clutch_size or @eggs.size == 4
  claim every egg in @kept { 0 <= egg < @eggs.size }
  // This is about the parents' genes, so what they ate can't be passed on.
  claim every egg in @eggs { takes_after(egg, @mother.moth.genes, @father.moth.genes) }

pub Clutch is Json

fn Clutch.new(mother: Adult, father: Adult, edit rng: Rng) -> Clutch {
  claim result.mother == mother and result.father == father and result.is_newly_laid()
  claim result.is_bred_with(old rng) and identical(rng, after_eggs(old rng, 8))

  var eggs = List<Genes>()
  for _ in 0..clutch_size {
    invariant identical(rng, after_eggs(old rng, eggs.size))

    eggs.push(genes.cross(mother.moth.genes, father.moth.genes, edit rng))
  }

  Clutch { mother, father, eggs, diet: [] }
}

// It has eight eggs, of which the first four are kept, and hasn't eaten yet.
spec fn Clutch.is_newly_laid(self) -> Bool {
  @eggs.size == 8 and @diet.is_empty() and every egg: Int { @kept.has(egg) == (0 <= egg < 4) }
}

// Each egg is a cross of both parents, with luck of its own.
spec fn Clutch.is_bred_with(self, rng: Rng) -> Bool {
  every at, egg in @eggs {
    is_next_egg(egg, @mother.moth.genes, @father.moth.genes, after_eggs(rng, at))
  }
}

// The generator after this many clutches have been laid.
spec fn after_clutches(rng: Rng, count: Int) -> Rng {
  if count <= 0 { rng } else { after_eggs(after_clutches(rng, count - 1), 8) }
}

pub fn Clutch.is_grown(self) -> Bool { @diet.size == meals_to_grow }

// This is the same clutch as `before`, which has eaten as many of the leaves as it had room for.
pub spec fn Clutch.has_eaten(self, before: Clutch, leaves: [Leaf]) -> Bool {
  @mother == before.mother
    and @father == before.father
    and @eggs == before.eggs
    and @kept == before.kept
    and @diet == before.diet + leaves[..min(leaves.size, 3 - before.diet.size)]
}

// Caterpillars that have spun their cocoons eat nothing more.
pub fn Clutch.feed(edit self, leaf: Leaf) {
  claim @has_eaten(old self, [leaf])

  if not @is_grown() { @diet.push(leaf) }
}

// This is the same clutch as `before`, without the last leaf that it ate.
pub spec fn Clutch.has_given_back(self, before: Clutch) -> Bool {
  @mother == before.mother
    and @father == before.father
    and @eggs == before.eggs
    and @kept == before.kept
    and @diet == before.diet[..max(0, before.diet.size - 1)]
}

pub fn Clutch.take_back_leaf(edit self) {
  claim @has_given_back(old self)

  _ = @diet.pop()
}

// This is the same clutch as `before`, but for the choice about one of its young, if that shows.
pub spec fn Clutch.has_switched(self, before: Clutch, egg: Int) -> Bool {
  is_showing = before.diet.size == 3 and 0 <= egg < before.eggs.size
  @mother == before.mother
    and @father == before.father
    and @eggs == before.eggs
    and @diet == before.diet
    and every other: Int {
      (@kept.has(other) != before.kept.has(other)) == (is_showing and other == egg)
    }
}

// Leaves one of the young behind if it's kept, and otherwise keeps it.
pub fn Clutch.keep_or_leave(edit self, egg: Int) {
  claim @has_switched(old self, egg)

  if not (@is_grown() and 0 <= egg < @eggs.size) { return }
  if @kept.has(egg) { @kept.swap_remove(egg) } else { @kept.add(egg) }
}

// The moths that the eggs will become, on what they have eaten so far. They have no names yet.
pub fn Clutch.young(self) -> List<Moth> {
  claim result.size == @eggs.size
    and every egg, moth in result { moth.genes == @eggs[egg] and moth.diet == @diet }

  @eggs.map(egg => Moth { name: "", genes: egg, diet: @diet })
}

// The young that are kept, in order of clutch and then egg.
pub spec fn chosen_from(clutches: [Clutch]) -> [Moth] {
  clutches.flat_map(clutch => clutch.chosen())
}

spec fn Clutch.chosen(self) -> [Moth] {
  range_list(0, @eggs.size).filter(egg => @kept.has(egg)).map(egg => @young()[egg])
}

pub fn kept_young(clutches: [Clutch]) -> List<Moth> {
  claim result == chosen_from(clutches)

  clutches.flat_map(clutch => clutch.kept_young())
}

fn Clutch.kept_young(self) -> List<Moth> {
  claim result == @chosen()

  var moths = List<Moth>()
  for egg, moth in @young() {
    if @kept.has(egg) { moths.push(moth) }
  }

  moths
}

// How many more young have to be kept. It's negative if there are too many.
pub fn shortfall(clutches: [Clutch]) -> Int {
  claim result == 4 * clutches.size - chosen_from(clutches).size

  kept_per_pair * clutches.size - kept_young(clutches).size
}

pub fn are_ready(clutches: [Clutch]) -> Bool {
  clutches.all(clutch => clutch.is_grown()) and shortfall(clutches) == 0
}

// Each pair has laid one clutch.
pub spec fn are_laid_in(clutches: [Clutch], shed: Shed, rng: Rng) -> Bool {
  clutches.size == shed.pairs.size and every at, clutch in clutches {
    clutch.mother == shed.adults[shed.pairs[at].mother]
      and clutch.father == shed.adults[shed.pairs[at].father]
      and clutch.is_newly_laid()
      and clutch.is_bred_with(after_clutches(rng, at))
  }
}

pub fn lay_eggs(shed: Shed, edit rng: Rng) -> List<Clutch> {
  claim are_laid_in(result, shed, old rng)

  var clutches = List<Clutch>()
  for pair in shed.pairs {
    invariant identical(rng, after_clutches(old rng, clutches.size))

    clutches.push(Clutch(shed.adults[pair.mother], shed.adults[pair.father], edit rng))
  }

  clutches
}
