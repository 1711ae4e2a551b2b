// A whole game. Each night goes from dusk to dawn, and then to pairing and the nursery.
import json { Json }
import random { Rng }
import ../bird/memory { Memory }
import ../bird/round { Eagerness }
import ../street/street { Street }
import ./chalk { Chalk }
import ./dawn { Dawn }
import ./genes
import ./hunt
import ./layout { Point }
import ./moth { Leaf, Moth }
import ./names { name_of, name_of_wild }
import ./nursery { Clutch, chosen_from }
import ./roost { Perch, Refusal, Roost, are_well_placed, most_guests }
import ./shed { Adult, Pair, Shed, wild_visitors }

pub const last_night = 8

pub type Night = Int where 1 <= it <= last_night

// The bird gets hungrier and sharper as the season goes on.
pub fn eagerness_on(night: Night) -> Eagerness {
  claim if night == 1 { result == Eagerness { threshold: 48, pecks: 5 } }
  claim if night == 8 { result == Eagerness { threshold: 34, pecks: 12 } }

  Eagerness { threshold: 50 - 2 * night, pecks: 4 + night }
}

pub proof fn the_bird_gets_keener(earlier: Night, later: Night) {
  require earlier < later
  claim eagerness_on(later).threshold < eagerness_on(earlier).threshold
  claim eagerness_on(later).pecks > eagerness_on(earlier).pecks
}

// `over` holds the moths that came home from the last dawn.
pub type Phase =
  | dusk(Roost)
  | dawn(Morning)
  | pairing(Shed)
  | nursery(List<Clutch>)
  | over(List<Perch>)

pub Phase is Json

// A dawn's hunt, with the bird's earlier memory so that it can be shown again from its start.
pub data Morning { dawn: Dawn, memory_before: Memory? }
pub Morning is Json

// One line of the journal. `example` is one of the moths that came home.
pub data Entry { released: Size, returned: Size, chased: Size, example: Perch? }
  where released == returned + chased

pub Entry is Json

pub type Season {
  pub readonly seed: u32,
  pub readonly night: Night,
  pub readonly phase: Phase,
  pub readonly memory: Memory?,
  pub readonly journal: List<Entry>,
  pub readonly chalk: Chalk = Chalk(),
}
  // Every dawn so far is in the journal, just once.
  claim @journal.size == if @phase is :dusk(_) { @night - 1 } else { @night }
  claim if @phase is :pairing(_) | :nursery(_) { @night < last_night }
  // No night is without moths, or has more than there's room for.
  claim if @phase is :dusk(roost) { 1 <= roost.guests.size <= 12 }
  claim if @phase is :nursery(clutches) { 1 <= clutches.size <= 3 }
  // The journal's last line counts the very moths that are on the street, or that came home from
  // it.
  claim match @phase {
    :dawn(morning) => @journal[@night - 1].released == morning.dawn.perches.size
      and @journal[@night - 1].returned == morning.dawn.fates().returned.size
    :pairing(shed) =>
      @journal[@night - 1].returned == shed.adults.filter_map(adult => adult.perch()).size
    :over(home) => @journal[@night - 1].returned == home.size
    else => true
  }
  // At dawn the moths are still where a roost would allow them.
  claim if @phase is :dawn(morning) { are_well_placed(morning.dawn.perches) }
  // The bird goes nowhere outside the picture, so its hunt can be shown.
  claim if @phase is :dawn(morning) {
    every visit in morning.dawn.visits {
      visit.sighting.pose.is_inside(layout.width, layout.height)
    }
  }
  // No chalk is left at dawn, so each day starts with all its marks.
  claim if @phase is :dawn(_) | :over(_) { @chalk.marks.is_empty() }
  // Until then, no mark is moved or rubbed out, so a day can't give more than a `Chalk` holds.
  claim every method except [chalk_spot, put_out_lamps] { @chalk == old @chalk }
  // Only a dawn changes the journal or what the bird knows, and only a new brood changes the night.
  claim every method except [put_out_lamps] { @journal == old @journal and @memory == old @memory }
  claim every method except [take_out_brood] { @night == old @night }
  claim every method { @seed == old @seed }

pub Season is Json

pub fn Season.new(seed: u32) -> Season {
  claim result.seed == seed and result.night == 1 and result.memory is none
  claim result.phase is :dusk(roost) and roost.guests.size == 12 and roost.waiting_count() == 12

  var rng = random.stream(seed, 0)
  moths = List.filled_by(most_guests, number => Moth {
    name: name_of(1, number),
    genes: genes.wild(edit rng),
  })

  Season { seed, night: 1, phase: :dusk(Roost(moths)), memory: none, journal: [] }
}

// Each use of chance has its own stream for each night, so reloading the page never changes luck.
type Chance = scattering | visitors | eggs

fn Season.rng(self, chance: Chance) -> Rng { random.stream(@seed, @night * 3 + Int(chance)) }

// The night whose street the player is looking at. By day, that's the coming one.
pub fn Season.street_night(self) -> Night {
  claim result == if @phase is :pairing(_) | :nursery(_) { @night + 1 } else { @night }

  if @is_day() { @night + 1 } else { @night }
}

fn Season.is_day(self) -> Bool { @phase is :pairing(_) | :nursery(_) }

pub fn Season.chalk_spot(edit self, spot: Point) {
  // A mark is made just by day, and on the street as it will be that night.
  claim @chalk.marks
    == if @phase is :pairing(_) | :nursery(_)
        and (old @chalk).has_room_for(spot, Street(@seed, @night + 1)) {
          old @chalk.marks + [spot]
        } else {
          old @chalk.marks
        }

  claim identical(self, Season { ..old self, chalk: @chalk })

  if @is_day() { @chalk.add(spot, Street(@seed, @street_night())) }
}

pub fn Season.settle(edit self, index: Int, spot: Point) -> Refusal? {
  // A moth goes just where it's put, if tonight's street has room for it there. No other moves.
  claim match old @phase {
    :dusk(before) if 0 <= index < before.guests.size => if before.can_settle(
      index,
      spot,
      Street(@seed, @night),
    ) {
      result is none
        and @phase is :dusk(after)
        and after.moths() == before.moths()
        and every at, guest in after.guests {
          guest.spot == if at == index { some(spot) } else { before.guests[at].spot }
        }
    } else {
      result is not none and @phase == old @phase
    }
    else => @phase == old @phase
  }

  tonight = Street(@seed, @night)
  if edit @phase is :dusk(roost) and 0 <= index < roost.guests.size {
    roost.settle(index, spot, tonight)
  } else {
    none
  }
}

pub fn Season.scatter(edit self) {
  claim match old @phase {
    :dusk(before) => @phase is :dusk(after)
      and after.only_adds_to(before, Street(@seed, @night))
      and after.waiting_count() == 0
    else => @phase == old @phase
  }

  var rng = @rng(:scattering)
  tonight = Street(@seed, @night)
  if edit @phase is :dusk(roost) { roost.scatter(tonight, edit rng) }
}

// Holds the hunt, unless a moth has still to be given a spot.
pub fn Season.put_out_lamps(edit self) {
  claim match old @phase {
    :dusk(roost) if roost.waiting_count() == 0 => @phase is :dawn(morning)
      and morning.dawn.perches.map(perch => perch.moth) == roost.moths()
      and @journal.size == old @journal.size + 1
      and @journal[..@night - 1] == old @journal
      and (morning.dawn.visits.any(visit => visit.outcome is :chased(_))
        or identical(@memory, old @memory))
      and @journal[@night - 1].released == roost.guests.size
      and @journal[@night - 1].returned == morning.dawn.fates().returned.size
    else => identical(self, old self)
  }

  // The moths rest where they were put, and the bird makes its own round of tonight's street.
  claim if old @phase is :dusk(roost) and @phase is :dawn(morning) {
    scene = hunt.scene_of(street.paint(@seed, @night), morning.dawn.perches)
    roost.has_released(morning.dawn.perches)
      and morning.memory_before == old @memory
      and round.is_whole(morning.dawn.stops(), scene, old @memory, eagerness_on(@night))
      and @memory == round.memory_after(morning.dawn.stops(), scene, old @memory)
  }

  :dusk(roost) = @phase else return
  if roost.waiting_count() > 0 { return }
  outcome = hunt.hunt(street.paint(@seed, @night), roost.perches(), @memory, eagerness_on(@night))
  fates = outcome.dawn.fates()
  @journal.push(Entry {
    released: roost.guests.size,
    returned: fates.returned.size,
    chased: fates.chased.size,
    example: fates.returned.first(),
  })

  @phase = :dawn(Morning { dawn: outcome.dawn, memory_before: @memory })
  @memory = outcome.memory
  @chalk = Chalk()
}

// How many moths came home in all, once there's no night left to play.
pub fn Season.final_score(self) -> Int? {
  is_decided = match @phase {
    :dawn(morning) => @night == last_night or morning.dawn.fates().returned.is_empty()
    :over(_) => true
    else => false
  }

  if is_decided { @journal.sum(entry => entry.returned) } else { none }
}

// Takes the moths that returned to the shed, where two wild ones join them. The season ends after
// the last dawn, or sooner if none returned.
pub fn Season.go_home(edit self) {
  // Every moth that returned may breed, and besides those there are only the wild ones.
  claim if old @phase is :dawn(morning) {
    home = morning.dawn.fates().returned
    if home.is_empty() or @night == last_night {
      @phase == :over(home)
    } else {
      @phase is :pairing(shed)
        and shed.adults.filter_map(adult => adult.perch()) == home
        and shed.adults.size == home.size + 2
        and shed.pairs.is_empty()
    }
  } else {
    @phase == old @phase
  }

  // A score is final just when going home would end the season.
  claim (old self).final_score()
    == if @phase is :over(_) { some(@journal.sum(entry => entry.returned)) } else { none }

  :dawn(morning) = @phase else return
  returned = morning.dawn.fates().returned
  if returned.is_empty() or @night == last_night {
    @phase = :over(returned)
    return
  }

  var rng = @rng(:visitors)
  var adults = returned.map(perch => Adult { moth: perch.moth, rested_at: perch.spot })
  for visitor in 0..wild_visitors {
    wild = Moth { name: name_of_wild(@night, visitor), genes: genes.wild(edit rng) }
    adults.push(Adult { moth: wild })
  }

  @phase = :pairing(Shed(adults))
}

pub fn Season.pair(edit self, mother: Int, father: Int) {
  claim match old @phase {
    :pairing(before) if before.can_pair(mother, father) => @phase is :pairing(after)
      and after.adults == before.adults
      and after.pairs == before.pairs + [Pair { mother, father }]
    else => @phase == old @phase
  }

  if edit @phase is :pairing(shed) { _ = shed.pair(mother, father) }
}

pub fn Season.part(edit self, adult: Int) {
  claim match old @phase {
    :pairing(before) => @phase is :pairing(after)
      and after.adults == before.adults
      and after.pairs == before.pairs_without(adult)
    else => @phase == old @phase
  }

  if edit @phase is :pairing(shed) { shed.part(adult) }
}

pub fn Season.lay_eggs(edit self) {
  claim match old @phase {
    :pairing(shed) if shed.pairs.size > 0 =>
      @phase is :nursery(clutches) and nursery.are_laid_in(clutches, shed, @rng(:eggs))
    else => @phase == old @phase
  }

  :pairing(shed) = @phase else return
  var rng = @rng(:eggs)
  if not shed.pairs.is_empty() { @phase = :nursery(nursery.lay_eggs(shed, edit rng)) }
}

pub fn Season.feed(edit self, box: Int, leaf: Leaf) {
  claim match old @phase {
    :nursery(before) => @phase is :nursery(after)
      and after.size == before.size
      and every at, clutch in after {
        if at == box { clutch.has_eaten(before[at], [leaf]) } else { clutch == before[at] }
      }
    else => @phase == old @phase
  }

  if edit @phase is :nursery(clutches) and 0 <= box < clutches.size { clutches[box].feed(leaf) }
}

pub fn Season.feed_the_rest(edit self, leaf: Leaf) {
  claim match old @phase {
    :nursery(before) => @phase is :nursery(after)
      and after.size == before.size
      and every at, clutch in after { clutch.has_eaten(before[at], [leaf, leaf, leaf]) }
    else => @phase == old @phase
  }

  if edit @phase is :nursery(clutches) {
    for edit clutch in clutches {
      while not clutch.is_grown() { clutch.feed(leaf) }
    }
  }
}

pub fn Season.take_back_leaf(edit self, box: Int) {
  claim match old @phase {
    :nursery(before) => @phase is :nursery(after)
      and after.size == before.size
      and every at, clutch in after {
        if at == box { clutch.has_given_back(before[at]) } else { clutch == before[at] }
      }
    else => @phase == old @phase
  }

  if edit @phase is :nursery(clutches) and 0 <= box < clutches.size {
    clutches[box].take_back_leaf()
  }
}

pub fn Season.keep_or_leave(edit self, box: Int, egg: Int) {
  claim match old @phase {
    :nursery(before) => @phase is :nursery(after)
      and after.size == before.size
      and every at, clutch in after {
        if at == box { clutch.has_switched(before[at], egg) } else { clutch == before[at] }
      }
    else => @phase == old @phase
  }

  if edit @phase is :nursery(clutches) and 0 <= box < clutches.size {
    clutches[box].keep_or_leave(egg)
  }
}

// These are the same young, with the names of that night's moths.
spec fn are_named(moths: [Moth], young: [Moth], night: Int) -> Bool {
  moths.size == young.size and every at, moth in moths {
    moth.genes == young[at].genes
      and moth.diet == young[at].diet
      and moth.name == name_of(night, at)
  }
}

// Begins the next night, unless some caterpillars are still hungry or the wrong number are kept.
pub fn Season.take_out_brood(edit self) {
  // The next night's moths are just the young that were kept, and there are four for each pair.
  claim match old @phase {
    :nursery(clutches)
      if clutches.all(clutch => clutch.diet.size == 3)
        and chosen_from(clutches).size == 4 * clutches.size => @night == old @night + 1
          and @phase is :dusk(roost)
          and are_named(roost.moths(), chosen_from(clutches), @night)
          and roost.waiting_count() == roost.guests.size
    else => identical(self, old self)
  }

  :nursery(clutches) = @phase else return
  if not nursery.are_ready(clutches) { return }
  young = nursery.kept_young(clutches)
  moths = List.filled_by(young.size, at => Moth { ..young[at], name: name_of(@night + 1, at) })
  @phase = :dusk(Roost(moths))
  @night += 1
}
