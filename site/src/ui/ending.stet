// The end of a season: the score, how the family changed, and the journal.
import ../rules/roost { Perch }
import ../rules/season { last_night }
import ./game
import ./journal { Journal }
import ./leaving
import ./portrait { Portrait, resting_place }
import ./score

// Moths that are scattered at random bring about 25 home, and 96 is the most that can be released.
table title(returned: Int) -> Str {
  0..=34  => "A friend to birds"
  35..=49 => "A promising moth keeper"
  50..=64 => "A dealer in disguises"
  65..=79 => "A master of the wall"
  else    => "Moths? What moths?"
}

pub view Ending(survivors: [Perch]) {
  <main class="ending" tabindex="-1" autofocus>
    <hgroup>
      <h2>{title(score.returned)}</h2>
      <p role="status">
        if survivors.is_empty() {
          "No moth came home on night {game.night}, and that's the end of the family."
        } else {
          "Your family lasted all {last_night} nights, and {survivors.size.with_noun("moth")} came home from the last."
        }
      </p>
    </hgroup>
    <dl class="stats">
      <div><dt>"Returned"</dt><dd>"{score.returned}"</dd></div>
      <div><dt>"Chased away"</dt><dd>"{score.chased}"</dd></div>
      <div><dt>"Your best"</dt><dd>"{score.best}"</dd></div>
    </dl>
    <ol class="lineage" aria-label="One moth that came home from each night">
      for at, entry in score.journal key at {
        perch = entry.example else continue
        <li class="tile">
          <Portrait looks={perch.moth.looks()} backdrop={resting_place(at + 1, perch.spot)}/>
          <span>"Night {at + 1}: {perch.moth.name}"</span>
        </li>
      }
    </ol>
    <button class="primary" on.click={leaving.start_over()}>"Try another street"</button>
    <div class="panel journal"><Journal entries={score.journal}/></div>
  </main>
}
