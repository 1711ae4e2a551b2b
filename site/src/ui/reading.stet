// What goes under a moth by day: its points, if it's being tried on a mark, and its best mark.
import ../bird/search { Cue }
import ../rules/season { eagerness_on }
import ../rules/trial { Trial }
import ./game
import ./trying

// `whose` names the moth for a screen reader.
pub view Reading(trial: Trial, whose: Str) {
  threshold = eagerness_on(game.street_night).threshold
  best = trial.best_mark() else return

  <div class="reading" role="group" aria-label="How {whose} would do">
    if trying.mark is some(at) and trial.sightings.get(at) is some(sighting) {
      points = sighting.suspicion()
      <details class.seen={points >= threshold}>
        <summary>
          <b>{points.with_noun("point")}</b>
          <span>
            if points >= threshold { "reaches {threshold}" } else { "under {threshold}" }
          </span>
        </summary>
        <dl>
          for cue in Cue.all {
            <div><dt>{cue.label}</dt><dd>"{sighting.points(cue)}"</dd></div>
          }
        </dl>
      </details>
    }
    <p class="best" class.here={best == trying.mark}>
      "Best: "<span>"mark {best + 1} ({trial.sightings[best].suspicion()})"</span>
    </p>
  </div>
}
