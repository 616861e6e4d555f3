view Page() {
  <main class="flow"><h1>"Bridge Up, Riders Wait"</h1></main>
}
