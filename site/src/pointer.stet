// Where a pointer is, in the window and on the map.
import browser
import page
import ./camera { Camera }
import ./geometry { Point }
import ./vector { Vector }

pub fn pixel_under(event: PointerEvent) -> Vector {
  Vector { x: event.client_x, y: event.client_y }
}

pub fn place_under(event: PointerEvent) -> Point { place_at(pixel_under(event)) }

// The place on the map that's under a pixel of the window.
pub fn place_at(pixel: Vector) -> Point {
  box = page.rect(".stage") else panic("the stage is always drawn")
  camera = Camera { width: box.width, height: box.height }
  camera.place_on_map(pixel - Vector { x: box.x, y: box.y }).rounded()
}
