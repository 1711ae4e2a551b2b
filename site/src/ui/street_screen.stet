// What dusk and dawn share: the street and its tray of moths, with a panel beside or below them.

// `children` are a `Scenery` and then the panel.
pub view StreetScreen(children: view(), ...main) {
  <main class="street-screen" tabindex="-1" autofocus ...>children()</main>
}

// `children` are the street and then a `Tray`.
pub view Scenery(children: view()) {
  <section class="scenery">children()</section>
}
