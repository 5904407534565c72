// Works out which pixels a stroke covers.
import ./geometry { Point }

pub type Shape = dot(Point)

// Returns each pixel of the shape once.
pub fn Shape.points(self) -> List<Point> {
  match self {
    :dot(point) => [point]
  }
}
