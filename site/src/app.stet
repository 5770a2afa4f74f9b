import ./timeline/timeline { Timeline }

view Page() {
  <div class="app dark">
    <h1>"Orbiter Recorder Timeline"</h1>
    <main><Timeline/></main>
  </div>
}
