// How the cave is fitted onto the screen.
import ./carve { map_height, map_width }
import ./vector { Vector }

pub const map_middle = Vector { x: map_width / 2.0, y: map_height / 2.0 }

// At a zoom of 1, the whole map fills a picture of this width and height.
pub data Camera { width: F64, height: F64, focus: Vector = map_middle, zoom: F64 = 1.0 }

// On an upright screen, the map is given a quarter turn, so that its east is at the bottom.
pub fn Camera.is_turned(self) -> Bool { @height > @width }

// Pixels for each centimeter.
pub fn Camera.scale(self) -> F64 { @zoom * max(@width, @height) / map_width }

pub fn Camera.direction_on_map(self, on_screen: Vector) -> Vector {
  if @is_turned() { Vector { x: on_screen.y, y: -on_screen.x } } else { on_screen }
}

pub fn Camera.place_on_map(self, pixel: Vector) -> Vector {
  from_middle = pixel - Vector { x: @width, y: @height } / 2.0
  @focus + @direction_on_map(from_middle) / @scale()
}

expect Camera { width: 288.0, height: 162.0 }.place_on_map(Vector { x: 10.0, y: 20.0 }).rounded()
  == Vector { x: 100.0, y: 200.0 }.rounded()

expect Camera { width: 162.0, height: 288.0 }.place_on_map(Vector { x: 142.0, y: 10.0 }).rounded()
  == Vector { x: 100.0, y: 200.0 }.rounded()
