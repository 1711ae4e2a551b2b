// Reads back what the close-up draws, for each discovery of a dawn in the middle of a season.
import json
import test_tabs { BrowserTab, TestColor }
import ../bird/memory { Memory }
import ../bird/search { Sighting }
import ../paint/color { Color, rgb }
import ../rules/genes { Genes }
import ../rules/hunt
import ../rules/layout { Point }
import ../rules/samples { plain }
import ../rules/season { Season }
import ../street/street
import ../testing/pixels { color_in, is_color }
import ../testing/playing { open_season }
import ../testing/seasons { dawn_of, morning_of, roost_of }

with test_tabs

const gold = rgb(255.0, 217.0, 138.0)
const red = rgb(255.0, 127.0, 107.0)

// By now a poster has been pasted over, and the bird arrives with a pattern in mind.
fn street_3_fourth_dawn() -> Season {
  var season = Season(3)
  loop {
    season.scatter()
    season.put_out_lamps()
    if season.night == 4 { return season }
    season.go_home()
    for first in [0, 2, 4] { season.pair(first, first + 1) }
    season.lay_eggs()
    season.feed_the_rest(:clover)
    season.take_out_brood()
  }
}

// Ash is given these genes and this spot, and the rest are scattered.
fn street_1_dawn_with_ash(looks: Genes, spot: Point) -> Season {
  own = json.encode(roost_of(Season(1)).guests[0].moth.genes)
  var season = json.decode<Season>(json.encode(Season(1)).replace(own, json.encode(looks)))
  expect season.settle(0, spot) is none
  season.scatter()
  season.put_out_lamps()
  season
}

fn scene_in(season: Season) -> Picture {
  hunt.scene_of(street.paint(season.seed, season.night), dawn_of(season).perches)
}

// The name of each moth that was chased, and the sighting that gave it away, in order.
fn discoveries(season: Season) -> List<(Text, Sighting)> {
  dawn = dawn_of(season)
  dawn.visits.filter_map(visit => {
    :chased(index) = visit.outcome else return none
    (dawn.perches[index].moth.name, visit.sighting)
  })
}

// What's drawn over a close-up of `pose`, at a place on the street.
fn ink_at(tab: BrowserTab, pose: Pose, place: (F64, F64)) -> TestColor {
  color_in(tab, ".cue-drawing", place.0 - F64(pose.x), place.1 - F64(pose.y), zoom: 4)
}

// Whether a canvas has a picture's pixels, around a place that's in the canvas's middle.
fn shows_around(tab: BrowserTab, canvas: Str, picture: Picture, x: Int, y: Int) -> Bool {
  [(0, 0), (12, -5), (-9, 8), (27, 19)].all(((across, down)) => {
    is_color(color_in(tab, canvas, F64(across), F64(down)), picture.at(x + across, y + down))
  })
}

fn shows_scrap(tab: BrowserTab, canvas: Str, memory: Memory?) -> Bool {
  memory is some(known) and shows_around(tab, canvas, known.scrap, 30, 22)
}

// The pieces of an outline, from the faintest to the sharpest.
fn by_sharpness(seen: Evidence) -> List<outline.Probe> {
  var order = List.filled_by(48, at => at)
  order.sort_with((first, second) => seen.edges[first] < seen.edges[second])
  order.map(at => outline.probes[at])
}

fn is_traced(tab: BrowserTab, pose: Pose, probe: outline.Probe) -> Bool {
  is_color(ink_at(tab, pose, pose.locate(probe.middle)), gold)
}

test "each discovery is shown on tonight's street, with its sharpest edges traced" {
  set_time_limit(240s)
  season = street_3_fourth_dawn()
  (tab, scene) = (open_season(season), scene_in(season))
  expect discoveries(season).size == 8 and tab.is_visible("It pecks at 42")
  for (name, sighting) in discoveries(season) {
    pose = sighting.pose
    tab.click("{name}, chased away")
    tab.click("Outline: {sighting.outline}")
    expect shows_around(tab, ".close-up canvas:first-child", scene, pose.x, pose.y)
    for probe in by_sharpness(evidence.examine(Retina(scene), pose))[44..] {
      expect is_traced(tab, pose, probe)
    }
  }
}

test "an edge that blends in isn't traced" {
  set_time_limit(120s)
  barky = Genes { shade: 7, hue: 6, bands: 4, spacing: 9, speckles: 5, motif: :straight, angle: 9 }
  season = street_1_dawn_with_ash(barky, Point { x: 456, y: 400 })
  (tab, pose) = (open_season(season), Pose { x: 456, y: 400, hour: 9 })
  seen = evidence.examine(Retina(scene_in(season)), pose)
  tab.click("Ash, returned")
  tab.click("Outline: {seen.outline()}")
  expect is_traced(tab, pose, by_sharpness(seen)[47])
  for probe in by_sharpness(seen)[..8] { expect not is_traced(tab, pose, probe) }
}

test "each discovery's discs have the colors that the bird compared, where it found them" {
  set_time_limit(240s)
  season = street_3_fourth_dawn()
  (tab, retina) = (open_season(season), Retina(scene_in(season)))
  for (name, sighting) in discoveries(season) {
    tab.click("{name}, chased away")
    tab.click("Contrast: {sighting.contrast}")
    seen = evidence.examine(retina, sighting.pose)
    expect seen.beside.size == 3 and seen.contrast() == sighting.contrast
    for patch in [seen.inside][..] + seen.beside {
      expect is_color(ink_at(tab, sighting.pose, (patch.x, patch.y)), patch.tone.color())
    }
  }
}

// Whether the pixel is mostly a stroke's color, and not the dark disc that the strokes are on.
fn is_stroke(found: TestColor, color: Color) -> Bool {
  found.r > 170 and (F64(found.g) / F64(found.r) - color.green / color.red).abs() < 0.1
}

// Whether a patch has a stroke that runs this many degrees clockwise from level, and none across
// it.
fn has_stroke(tab: BrowserTab, pose: Pose, patch: Patch, color: Color, degrees: F64) -> Bool {
  (across, down) = (1.8 * degrees.to_radians().cos(), 1.8 * degrees.to_radians().sin())
  is_stroke(ink_at(tab, pose, (patch.x + across, patch.y + down)), color)
    and is_stroke(ink_at(tab, pose, (patch.x - across, patch.y - down)), color)
    and not is_stroke(ink_at(tab, pose, (patch.x - down, patch.y + across)), color)
}

test "each discovery's strokes lie along the grains that the bird compared" {
  set_time_limit(240s)
  season = street_3_fourth_dawn()
  (tab, retina) = (open_season(season), Retina(scene_in(season)))
  var grained_count = 0
  for (name, sighting) in discoveries(season) {
    tab.click("{name}, chased away")
    tab.click("Broken texture: {sighting.texture}")
    seen = evidence.examine(retina, sighting.pose)
    for (patch, color) in [(seen.inside, red)][..] + seen.beside.map(patch => (patch, gold)) {
      expect ink_at(tab, sighting.pose, (patch.x + 7.5, patch.y)).a > 128
      if patch.grain.0.hypot(patch.grain.1) < 0.4 { continue }
      grained_count += 1
      degrees = patch.grain.1.atan2(patch.grain.0).to_degrees() / 2.0 + 90.0
      expect has_stroke(tab, sighting.pose, patch, color, degrees)
    }
  }

  expect grained_count >= 8
}

test "a moth with bands at a slant gets strokes at that slant, and the brick gets level ones" {
  set_time_limit(120s)
  slanting = Genes { ..plain, shade: 20, bands: 0, angle: 2 }
  season = street_1_dawn_with_ash(slanting, Point { x: 200, y: 360 })
  (_, sighting) =
    discoveries(season).first_where(found => found.0 == "Ash") else panic("Ash is easy to see")
  tab = open_season(season)
  tab.click("Ash, chased away")
  tab.click("Broken texture: {sighting.texture}")
  seen = evidence.examine(Retina(scene_in(season)), sighting.pose)
  expect has_stroke(tab, sighting.pose, seen.inside, red, 60.0)
  for patch in seen.beside { expect has_stroke(tab, sighting.pose, patch, gold, 0.0) }
}

test "each discovery is set beside the find before it, and the first beside yesterday's" {
  set_time_limit(240s)
  season = street_3_fourth_dawn()
  (tab, scene) = (open_season(season), scene_in(season))
  var before = morning_of(season).memory_before
  for (name, sighting) in discoveries(season) {
    tab.click("{name}, chased away")
    tab.click("Known pattern: {sighting.likeness}")
    found = Memory(scene, sighting.pose)
    expect shows_scrap(tab, ".twins canvas:first-child", before)
    expect shows_scrap(tab, ".twins canvas:last-child", found)
    expect not shows_scrap(tab, ".twins canvas:last-child", before)
    before = found
  }

  // The bird's card has the last find, and still has it in the shed.
  expect shows_scrap(tab, ".bird-card canvas", before)
  tab.click("Back to the shed")
  expect shows_scrap(tab, ".bird-card canvas", before)
}
