// Explains one finding: what the bird saw, how it added up, and what the bird did about it.
import ../bird/memory { Memory }
import ../bird/retina { Retina }
import ../bird/search { Cue }
import ../paint/picture { Picture }
import ../rules/finding { Finding }
import ./close_up { CloseUp }
import ./picture_view { PictureView }

table caption(cue: Cue) -> Str {
  :outline  => "Gold marks each edge that stood out from the wall."
  :contrast => "The discs are its color and the closest colors beside it."
  :texture  => "Red is the grain of its wings, and gold is the wall's."
  :likeness => "On the left is the bird's last find, and on the right is this."
}

// `memory` is what the bird had in mind at the time. While `is_pending`, it hasn't yet decided.
pub view Report(
  finding: Finding,
  scene: Picture,
  retina: Retina,
  memory: Memory?,
  threshold: Int,
  is_pending: Bool,
) {
  var chosen: Cue? = none
  live sighting = finding.sighting
  live cue = @chosen else @sighting.strongest_cue()

  <section class="report" aria-label="What the bird saw">
    <p class="verdict">
      if is_pending { "Something has caught its eye…" } else { {sentence(finding, threshold)} }
    </p>
    <figure>
      if @cue == :likeness and memory is some(known) {
        <div class="close-up twins">
          <PictureView picture={known.scrap} role="img" aria-label="The bird's last find"/>
          <PictureView
            picture={Memory(scene, @sighting.pose).scrap}
            role="img"
            aria-label="This place"
          />
        </div>
      } else {
        <CloseUp scene={scene} retina={retina} pose={@sighting.pose} cue={@cue}/>
      }
      <figcaption>{caption(@cue)}</figcaption>
    </figure>
    <div class="cues">
      for each_cue in Cue.all {
        if each_cue == :likeness and memory is none { continue }
        points = @sighting.points(each_cue)
        <button
          class="plain cue"
          aria-pressed={each_cue == @cue}
          aria-label="{each_cue.label}: {points}"
          on.click={@chosen = each_cue}
        >
          <span>{each_cue.label}</span>
          <span class="bar"><span style.width="{min(points * 2, 100)}%"></span></span>
          <span class="points">"{points}"</span>
        </button>
      }
      <p class="cue total">
        <span>"Suspicion"</span>
        <small>"It pecks at {threshold}"</small>
        <span class="points">"{@sighting.suspicion()}"</span>
      </p>
    </div>
  </section>
}

fn sentence(finding: Finding, threshold: Int) -> Text {
  match finding.verdict {
    :chased(name) => "{name} was chased away, {giveaway(finding.sighting.strongest_cue())}."
    :false_alarm => "The bird pecked, and found no moth."
    :doubted(some(name)) => "The bird stared right at {name}, and let it be."
    :doubted(none) => "The bird stared at this, and let it be."
    :overlooked(name) if finding.sighting.suspicion() >= threshold =>
      "{name} was lucky. It shows, but the bird never came."
    :overlooked(name) => "{name} went unnoticed."
  }
}

table giveaway(cue: Cue) -> Str {
  :outline  => "mostly for its outline"
  :contrast => "mostly for its color"
  :texture  => "mostly for breaking the grain"
  :likeness => "mostly for looking familiar"
}
