view Page() {
  <main class="flow"><h1>"Moths at First Light"</h1></main>
}
