// Arranges the pieces' boxes on sheets of paper.
import ./dimensions { room_height, room_width }
import ./span { Footprint }

// Room for the scissors, in millimeters.
const gap = 3

pub data Spot { sheet: Int, x: Int, y: Int, footprint: Footprint }

fn Spot.right(self) -> Int { @x + @footprint.width }

fn Spot.bottom(self) -> Int { @y + @footprint.height }

fn Spot.is_on_paper(self) -> Bool {
  @x >= 0 and @y >= 0 and @right() <= room_width and @bottom() <= room_height
}

fn Spot.is_clear_of(self, other: Spot) -> Bool {
  @sheet != other.sheet
    or @right() + gap <= other.x
    or other.right() + gap <= @x
    or @bottom() + gap <= other.y
    or other.bottom() + gap <= @y
}

spec fn touch(a: Spot, b: Spot) -> Bool {
  a.sheet == b.sheet
    and max(a.x, b.x) <= min(a.x + a.footprint.width, b.x + b.footprint.width)
    and max(a.y, b.y) <= min(a.y + a.footprint.height, b.y + b.footprint.height)
}

// Gives each footprint a spot, as high up as it can on the first sheet with room for it.
pub fn pack(footprints: [Footprint]) -> List<Spot> {
  claim result.map(spot => spot.footprint) == footprints
  claim every spot in result {
    0 <= spot.x <= 186 - spot.footprint.width and 0 <= spot.y <= 236 - spot.footprint.height
  }

  claim every later in 0..result.size {
    every earlier in 0..later { not touch(result[earlier], result[later]) }
  }

  var spots = List<Spot>()
  var sheets = 0
  for footprint in footprints {
    invariant every spot in spots { spot.sheet < sheets }

    free = beside(spots, footprint).filter(spot => {
      spot.is_on_paper() and spots.all(other => spot.is_clear_of(other))
    })

    spot = free.min_by(it => (it.sheet, it.y, it.x))
      else Spot { sheet: sheets, x: 0, y: 0, footprint }
    sheets = max(sheets, spot.sheet + 1)
    spots.push(spot)
  }

  spots
}

// The places that are worth trying, next to or below the spots that are taken.
fn beside(spots: [Spot], footprint: Footprint) -> List<Spot> {
  claim every place in result { place.footprint == footprint }

  var places = List<Spot>()
  for spot in spots {
    places.push(Spot { ..spot, x: spot.right() + gap, footprint })
    places.push(Spot { ..spot, y: spot.bottom() + gap, footprint })
    places.push(Spot { ..spot, x: 0, y: spot.bottom() + gap, footprint })
  }

  places
}

test "a small piece goes back to a sheet that has room for it" {
  sizes = [(100, 200), (100, 100), (83, 50), (186, 33)]
  spots = pack(sizes.map(it => Footprint { width: it.0, height: it.1 }))
  expect spots.map(it => (it.sheet, it.x, it.y)) == [(0, 0, 0), (1, 0, 0), (0, 103, 0), (0, 0, 203)]
}
