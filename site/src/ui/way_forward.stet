import ./game

// A panel's buttons, which stay in sight while the rest of it scrolls.
pub view WayForward(children: view(), ...footer) {
  <footer class="way-forward" ...>children()</footer>
}

// `on.undo` lets a screen drop whatever the player had chosen.
pub view UndoButton(on.undo) {
  fn undo() {
    game.undo()
    on.undo()
  }

  <button class="undo" disabled={not game.can_undo} on.click={undo()}>"Undo"</button>
}
