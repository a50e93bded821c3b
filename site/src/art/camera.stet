// Where the picture looks. The world is in centimeters, with its origin on the water below the
// ledge's tip. The picture always shows a square from -500 to 500, and more if there's room.
import ../rules/ledge { Ledge, Place }
import ./geometry { Point, ease }

pub const picture_size = 1000.0

// `horizon` is in the picture's units.
pub data Camera { target: Point, scale: F64, horizon: F64 }

pub fn in_world(place: Place) -> Point {
  Point { x: F64(place.out) / 10.0, y: -F64(place.up) / 10.0 }
}

// Keeps her center in the middle of the picture. The horizon closes in as the water comes up.
pub fn following(center: Place) -> Camera {
  target = in_world(center)
  Camera { target, scale: 1.1, horizon: 230.0 * target.y / (target.y - 700.0) }
}

// Takes in the whole fall, a little left of the middle to leave room for its name.
pub fn taking_in(ledge: Ledge) -> Camera {
  // She's at her highest when gravity has used up her rise.
  top = in_world(ledge.center_at(ledge.rise * 100 / 981)).y
  landing = in_world(ledge.center_at(ledge.fall_time()))
  scale = 730.0 / -top
  Camera {
    target: Point { x: landing.x / 2.0 + 70.0 / scale, y: top / 2.0 + 5.0 / scale },
    scale,
    horizon: 235.0,
  }
}

// Moves toward `other`, in such a way that nothing that both can see leaves the picture.
pub fn Camera.toward(self, other: Camera, progress: F64) -> Camera {
  amount = ease(progress)
  scale = 1.0 / (1.0 / @scale + (1.0 / other.scale - 1.0 / @scale) * amount)
  Camera {
    target: @target.toward(other.target, amount),
    scale,
    horizon: @horizon + (other.horizon - @horizon) * amount,
  }
}

pub fn Camera.project(self, point: Point) -> Point { (point - @target) * @scale }

pub fn Camera.waterline(self) -> F64 { @project(Point {}).y }

// The transform for a group that's drawn in the world's units.
pub fn Camera.transform(self) -> Text {
  "translate({@project(Point {}).pair()}) scale({@scale.to_fixed(4)})"
}

// From far away she would be a speck, so she's drawn larger than life.
pub fn Camera.figure_scale(self) -> F64 { max(@scale, 0.42 + @scale * 0.2) }
