// The grid of squares in which the report says where joint outages happened.
import ./mesh { Point, mm_per_km, whole_mm }

pub type SideKm = F64 where 0.01 <= it <= 1000.0, "must be 0.01 to 1000"

// A grid of squares, one of which is centered on the origin.
pub data Grid { side_km: SideKm }
pub data Square { column: Int, row: Int }

pub fn Grid.square_of(self, point: Point) -> Square {
  Square { column: @index_of(point.x), row: @index_of(point.y) }
}

fn Grid.index_of(self, km: F64) -> Int {
  (whole_mm(km) / whole_mm(@side_km) + 0.5).floor().to_int()
    else panic("a hot spot lies between sites, in bounds")
}

pub fn Grid.center_of(self, square: Square) -> Point {
  Point { x: @km_of(square.column), y: @km_of(square.row) }
}

fn Grid.km_of(self, index: Int) -> F64 { F64(index) * whole_mm(@side_km) / mm_per_km }
