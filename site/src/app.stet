import ./views/map { Landscape }

view Page() {
  <main class="game dark">
    <header>
      <h1>"Shorelines of Titan"</h1>
    </header>
    <div class="stage"><Landscape/></div>
  </main>
}
