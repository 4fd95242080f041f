// The plan, car by car.
import ../state
import ./car_card { CarCard }

pub view CarsPanel() {
  <div class="cars">
    for car in state.summary.cars { <CarCard car={car}/> }
  </div>
}
