// Builds a photograph and its regions from tiles, which are stacked in one column.

import ../judge/reading { Place }
import ../measure/photo { Area }
import ../sharpness { Region }
import ./chart { Target, swapped, white_level }

// One region of a photograph, with its own pixels. A photograph's tiles are all as wide.
pub data Tile { place: Place, pixels: List<u16>, width: Int = 64, is_optional: Bool = false }

pub fn tile(place: Place, target: Target) -> Tile {
  Tile { place, pixels: target.pixels(), width: target.width }
}

pub fn optional(place: Place, target: Target) -> Tile {
  Tile { ..tile(place, target), is_optional: true }
}

// With one clipped pixel.
pub fn Tile.with_glint(self) -> Tile {
  var spoiled = copy self
  spoiled.pixels[100] = white_level
  spoiled
}

pub fn Tile.swapped(self) -> Tile {
  Tile { ..self, pixels: swapped(@pixels, @width), width: @height() }
}

fn Tile.height(self) -> Int { @pixels.size / @width }

pub fn pixels_of(tiles: [Tile]) -> List<u16> { tiles.flat_map(each => each.pixels) }

pub fn regions_of(tiles: [Tile]) -> List<Region> {
  var regions = List<Region>(), y = 0
  for each in tiles {
    area = Area { x: 0, y, width: each.width, height: each.height() }
    regions.push(Region { area, place: each.place, is_optional: each.is_optional })
    y += each.height()
  }

  regions
}
