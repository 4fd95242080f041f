// Sorts supporters into cars for an away match.
import widgets/toasts
import ./views/cars { CarsPanel }
import ./views/map { MapPanel }
import ./views/masthead { Masthead }

view Page() {
  <div class="app">
    <Masthead/>
    <main>
      <MapPanel/>
      <CarsPanel/>
    </main>
    <toasts.ToastList/>
  </div>
}
