import random
import ../street/street
import ../testing/seasons { roost_of, shed_of }
import ../testing/street_3
import ./dawn { Dawn }
import ./finding
import ./genes
import ./moth { Leaf }
import ./season { Season }

fn trial_of(points: [Int]) -> Trial {
  pose = Pose { x: 0, y: 0, hour: 0 }
  Trial { sightings: points.map(outline => Sighting { pose, outline, contrast: 0, texture: 0 }) }
}

expect trial_of([]).best_mark() is none
expect trial_of([40, 30, 45, 30]).best_mark() == 1

test "street 3's adults each have their own points, and the last find's twin has 24 for its pattern" {
  set_time_limit(120s)
  season = street_3.shed()
  ermine = roost_of(Season(3)).moths()[4]
  marks = [(200, 300), (700, 450), (488, 300)].map(((x, y)) => Point { x, y })
  moths = shed_of(season).adults.map(adult => adult.moth) + [ermine]
  trials = try_moths(street.paint(3, 2), moths, marks, season.memory)
  expect trials.map(trial => trial.sightings[0].suspicion())
    == [61, 52, 88, 87, 54, 97, 40, 86, 67, 108]
  expect search.Cue.all.map(cue => trials[6].sightings[0].points(cue)) == [13, 7, 20, 0]
  expect ermine.name == "Ermine" and trials[9].sightings[0].likeness == 24

  (footman, magpie) = (trials[3], trials[7])
  expect footman.sightings.map(seen => seen.suspicion()) == [87, 30, 45]
    and footman.best_mark() == 1
  expect magpie.sightings.map(seen => seen.suspicion()) == [86, 45, 33] and magpie.best_mark() == 2
}

test "a trial gives what the dawn's report gives that moth alone, even on marks that overlap" {
  set_time_limit(180s)
  var rng = random.new(1)
  wall = street.paint(5, 4)
  moths = List.filled_by(4, at => Moth {
    name: "Moth {at}",
    genes: genes.wild(edit rng),
    diet: List.filled(3, Leaf.all[at]),
  })

  marks = [(84, 168), (97, 168), (544, 496), (880, 186)].map(((x, y)) => Point { x, y })
  learned = Memory(hunt.scene_of(wall, [Perch { moth: moths[0], spot: marks[0] }]), Pose {
    x: 84,
    y: 168,
    hour: moths[0].genes.angle,
  })

  for known in [none, some(learned)] {
    for at, trial in try_moths(wall, moths, marks, known) {
      for mark, spot in marks {
        alone = [Perch { moth: moths[at], spot }]
        report = finding.of_moth(Dawn(alone), Retina(hunt.scene_of(wall, alone)), known, 0)
        expect report?.sighting == trial.sightings[mark]
      }
    }
  }
}
