import ./stage { Stage }

view Page() {
  <main class="game dark">
    <div class="stage"><Stage/></div>
    <aside class="panel"><h1>"Race for the Sun Patch"</h1></aside>
  </main>
}
