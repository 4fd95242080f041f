// Sorts supporters into cars for an away match.
import ./views/map { MapPanel }
import ./views/masthead { Masthead }

view Page() {
  <div class="app">
    <Masthead/>
    <main>
      <MapPanel/>
    </main>
  </div>
}
