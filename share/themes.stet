// A prize's theme chooses its picture. `hue` is an angle on the color wheel.
pub table Theme | label: Str | hue: Int {
  surprise      | "Surprise" | 10
  sweets        | "Sweets"   | 345
  coffee        | "Coffee"   | 60
  dining        | "Dining"   | 35
  books         | "Books"    | 265
  games         | "Games"    | 300
  art           | "Art"      | 325
  movies        | "Movies"   | 90
  garden        | "Garden"   | 135
  outdoors      | "Outdoors" | 165
  sports        | "Sports"   | 235
  spa           | "Spa"      | 200
}
