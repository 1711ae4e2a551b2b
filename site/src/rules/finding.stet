// What the bird made of one place or one moth, for the player to go over afterward.
import ../bird/memory { Memory }
import ../bird/retina { Retina }
import ../bird/search { Sighting, is_compared, is_measured }
import ../paint/silhouette { Pose }
import ./dawn { Dawn, Visit, lands_on }

pub type Verdict = chased(name: Text) | false_alarm | doubted(name: Text?) | overlooked(name: Text)

// `visit` is the position of the bird's visit, if it came.
pub data Finding { verdict: Verdict, sighting: Sighting, visit: Int? }

pub fn of_visit(dawn: Dawn, at: Int) -> Finding? {
  claim (result is none) == not (0 <= at < dawn.visits.size)
  claim if result is some(finding) {
    finding.visit == at
      and finding.sighting == dawn.visits[at].sighting
      and match dawn.visits[at].outcome {
        :chased(index) => finding.verdict == :chased(dawn.perches[index].moth.name)
        :nothing_there => finding.verdict == :false_alarm
        :passed_over => finding.verdict is :doubted(_)
      }
  }

  visit = try dawn.visits.get(at)
  verdict: Verdict = match visit.outcome {
    :chased(index) => :chased(dawn.perches[index].moth.name)
    :nothing_there => :false_alarm
    :passed_over =>
      :doubted(dawn.perches.first_where(perch => lands_on(visit.sighting, perch))?.moth.name)
  }

  Finding { verdict, sighting: visit.sighting, visit: at }
}

// A moth that the bird never came to is measured where it really was, to help with breeding.
// `left_with` is what the bird had in mind as it left.
pub fn of_moth(dawn: Dawn, retina: Retina, left_with: Memory?, index: Size) -> Finding? {
  // Each moth that was chased away can show the sighting that gave it away, and no other is said
  // to have been chased.
  claim if index < dawn.perches.size {
    result is some(finding)
      and (finding.verdict is :chased(_)) == dawn.is_chased(index)
      and (not dawn.is_chased(index)
        or dawn.visits.has(Visit { sighting: finding.sighting, outcome: :chased(index) }))
  }

  // It has the moth's own name, and the right visit, by which the page finds what the bird had in
  // mind.
  claim every at, visit in dawn.visits {
    if visit.outcome == :chased(index) {
      result == Finding {
        verdict: :chased(dawn.perches[index].moth.name),
        sighting: visit.sighting,
        visit: at,
      }
    }
  }

  // Every moth is shown the points that the bird gave it, or else all that it would have given.
  claim if result is some(finding) {
    own = dawn.perches[index]
    match finding.visit {
      some(at) => finding.sighting == dawn.visits[at].sighting and lands_on(finding.sighting, own)
      none => finding.verdict == :overlooked(own.moth.name)
        and finding.sighting.pose
          == Pose { x: own.spot.x, y: own.spot.y, hour: own.moth.genes.angle }
        and is_measured(finding.sighting, retina)
        and is_compared(finding.sighting, retina, left_with)
    }
  }

  perch = try dawn.perches.get(index)
  if dawn.visits.find_where(visit => visit.outcome == :chased(index)) is some(at) {
    return of_visit(dawn, at)
  }

  stare = dawn.visits.find_where(
    visit => visit.outcome == :passed_over and lands_on(visit.sighting, perch)
  )
  if stare is some(at) { return of_visit(dawn, at) }
  pose = Pose { x: perch.spot.x, y: perch.spot.y, hour: perch.moth.genes.angle }
  Finding {
    verdict: :overlooked(perch.moth.name),
    sighting: search.appraise([search.sighting_at(retina, pose)], retina, left_with)[0],
    visit: none,
  }
}
