// Fits a chain's stores into the map's frame, wherever in the world they are.
import ../rules/records { Store }

pub const width = 400.0
pub const height = 660.0
const margin = 32.0

// A map of one store, or of a few close together, still shows this many degrees.
const least_span = 0.2

// A rough outline of Britain, as "latitude,longitude" points with a blank line between islands.
const coast: Str = embed "coast.txt"

pub data Point { x: F64, y: F64 }

fn Point.text(self) -> Text { "{@x.to_fixed(1)} {@y.to_fixed(1)}" }

pub type Projection { latitude: F64, longitude: F64, x_scale: F64, y_scale: F64 }

pub fn Projection.new(stores: [Store]) -> Projection {
  (latitude, tall) = middle_and_span(stores.map(store => store.latitude))
  (longitude, wide) = middle_and_span(stores.map(store => store.longitude))
  narrowing = max(0.1, latitude.to_radians().cos())
  y_scale = min((height - 2.0 * margin) / tall, (width - 2.0 * margin) / (wide * narrowing))
  Projection { latitude, longitude, x_scale: y_scale * narrowing, y_scale }
}

fn middle_and_span(degrees: [F64]) -> (F64, F64) {
  (low, high) = (degrees.min() else 0.0, degrees.max() else 0.0)
  ((low + high) / 2.0, max(least_span, high - low))
}

fn Projection.point(self, latitude: F64, longitude: F64) -> Point {
  Point {
    x: width / 2.0 + (longitude - @longitude) * @x_scale,
    y: height / 2.0 - (latitude - @latitude) * @y_scale,
  }
}

pub fn Projection.place(self, store: Store) -> Point { @point(store.latitude, store.longitude) }

pub fn Projection.coast_path(self) -> Text {
  var path = ""
  for island in coast.split_text("\n\n") {
    corners = island.words().list().map(pair => @corner(pair)?.text() else panic("bad coast.txt"))
    path.add("M{corners.join("L")}Z")
  }

  path
}

fn Projection.corner(self, pair: Str) -> Point? {
  (latitude, some(longitude)) = pair.cut(',') else return none
  @point(try latitude.to_float(), try longitude.to_float())
}

// Each arc bends to its own left, so that trips in opposite directions don't overlap.
pub fn Projection.arc_path(self, from: Store, to: Store) -> Text {
  (start, end) = (@place(from), @place(to))
  bend = Point {
    x: (start.x + end.x) / 2.0 + (end.y - start.y) / 5.0,
    y: (start.y + end.y) / 2.0 - (end.x - start.x) / 5.0,
  }

  "M{start.text()}Q{bend.text()} {end.text()}"
}

test "every store lands inside the frame" (stores: List<Store>) {
  projection = Projection(stores)
  for point in stores.map(store => projection.place(store)) {
    expect 31.0 < point.x < 369.0 and 31.0 < point.y < 629.0
  }
}
