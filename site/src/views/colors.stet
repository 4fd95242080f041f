// Each is dark enough for white text. Past twelve cars they repeat, and the numbers tell them
// apart.
const car_colors: [Literal; 12] = [
  "#1f6fc4", "#c93a32", "#1c8248", "#8a45c2", "#b45f06", "#0b7f8a",
  "#c02d7c", "#66751a", "#4a4fc9", "#8a5a3c", "#51677a", "#8f1f3f",
]

pub fn car_color(number: Int) -> Literal { car_colors[(number - 1).floor_mod(car_colors.size)] }
