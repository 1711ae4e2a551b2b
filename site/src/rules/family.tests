// The brief's main promise: one disguise is less safe than a varied family. Nothing here is picked
// by hand. Four disguises are bred for four spots, and each is tried on each spot twice: once among
// its twins, and once among the other three. So only the company that it keeps can differ.
import random { Rng }
import ../bird/memory { Memory }
import ../bird/retina { Retina }
import ../bird/search
import ../paint/picture { Picture }
import ../paint/silhouette { Pose }
import ../street/street { Street }
import ./genes { Genes, Motif }
import ./hunt
import ./layout { Point, Surface }
import ./moth { Moth }
import ./roost { Perch }
import ./season { Night, eagerness_on }

// The spots are as close as moths may be, in the middle of a piece of wall this wide and tall.
const wall_size = 164
const spots = [(50, 50), (114, 50), (50, 114), (114, 114)].map(((x, y)) => Point { x, y })

fn piece_of_wall(street: Street, surface: Surface, edit rng: Rng) -> Picture {
  left = rng.between(surface.left, surface.right - 64) - 50
  top = rng.between(surface.top, surface.bottom - 64) - 50
  Picture.painted(wall_size, wall_size, (x, y) => street.color_at(F64(left) + x, F64(top) + y))
}

fn perches_of(family: [Genes]) -> List<Perch> {
  List.filled_by(4, at => Perch {
    moth: Moth { name: "Moth {at}", genes: family[at] },
    spot: spots[at],
  })
}

fn pose_at(spot: Point, looks: Genes) -> Pose { Pose { x: spot.x, y: spot.y, hour: looks.angle } }

fn suspicion_of(looks: Genes, wall: Picture) -> Int {
  retina = Retina(hunt.scene_of(wall, perches_of([looks; 4])))
  spots.sum(spot => search.sighting_at(retina, pose_at(spot, looks)).suspicion())
}

// Crosses the best moth so far with wild ones, and keeps whichever hides better.
fn breed_for(wall: Picture, motif: Motif, edit rng: Rng) -> Genes {
  var best = Genes { ..genes.wild(edit rng), motif }
  var best_suspicion = suspicion_of(best, wall)
  for generation in 0..40 {
    mate = if generation < 25 { genes.wild(edit rng) } else { best }
    child = Genes { ..genes.cross(best, mate, edit rng), motif }
    suspicion = suspicion_of(child, wall)
    if suspicion < best_suspicion { (best, best_suspicion) = (child, suspicion) }
  }

  best
}

// The bird arrives knowing the family's first moth, as if it had found one like it yesterday.
fn losses_of(family: [Genes], wall: Picture, night: Night) -> Int {
  perches = perches_of(family)
  known = Memory(hunt.scene_of(wall, perches), pose_at(spots[0], family[0]))
  hunt.hunt(wall, perches, known, eagerness_on(night)).dawn.fates().chased.size
}

// Each is out of sixteen moths.
data Losses { twins: Int = 0, varied: Int = 0 }

fn losses_on(seed: u32, surface: Surface, night: Night) -> Losses {
  var rng = random.stream(seed, Int(surface)), losses = Losses {}
  wall = piece_of_wall(Street(seed, night), surface, edit rng)
  disguises = Motif.all[..4].map(motif => breed_for(wall, motif, edit rng))
  for first in 0..4 {
    losses.twins += losses_of([disguises[first]; 4], wall, night)
    losses.varied += losses_of(List.filled_by(4, at => disguises[(first + at) % 4]), wall, night)
  }

  losses
}

test "twins lose more moths than a varied family, on each surface and each night" {
  set_time_limit(180s)
  surface = each(Surface.brick, Surface.bark, Surface.posters)

  // Each night is on another street.
  trials = List.filled_by(8, at => losses_on(u32(at + 1), surface, at + 1))
  for trial in trials { expect trial.twins > trial.varied }

  // Being alike costs at least one more moth in every family of four.
  expect trials.sum(trial => trial.twins - trial.varied) >= 8 * 4
}
