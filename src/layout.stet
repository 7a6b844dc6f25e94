// Places sites on a map so that no two overlap.

import ./patches { Patch, Site, are_apart, overlap }
import ./terrain { Side, Terrain }

// The sites that have been placed so far, in that order, and the cells that they cover.
pub type Layout<T: Site> {
  pub readonly sites: List<T>,
  pub readonly width: Side,
  pub readonly height: Side,
  pub readonly side: Int,
  taken: List<Bool>,
}
  claim @side >= 1 and are_apart(@sites, @side)
  claim @taken.size == @width * @height
  claim every cell, is_taken in @taken {
    is_taken == any site in @sites { covers(site.ground(), @side, @width, cell) }
  }

spec fn covers(patch: Patch, side: Int, width: Int, cell: Int) -> Bool {
  opaque
  width > 0
    and patch.x <= cell % width < patch.x + side
    and patch.y <= cell / width < patch.y + side
}

pub spec fn Layout.is_for(self, terrain: Terrain, side: Int) -> Bool {
  @width == terrain.width and @height == terrain.height and @side == side
}

pub fn Layout.new(terrain: Terrain, side: Int) -> Layout<T> {
  proved require terrain.is_valid(), side >= 1
  claim result.is_for(terrain, side) and result.sites.is_empty()

  (width, height) = terrain.sides()
  Layout { sites: [], width, height, side, taken: List.filled(width * height, false) }
}

// A site whose northwest cell is in column x and row y would be wholly on the map.
pub fn Layout.contains(self, x: Int, y: Int) -> Bool {
  0 <= x <= @width - @side and 0 <= y <= @height - @side
}

spec fn is_clear_of<T: Site>(patch: Patch, sites: [T], side: Int) -> Bool {
  every site in sites { not overlap(site.ground(), patch, side) }
}

// This checks the map's edges too, since a proof about `retain` needs an answer for any patch.
pub fn Layout.has_room_for(self, patch: Patch) -> Bool {
  @contains(patch.x, patch.y) and @is_free(patch)
}

fn Layout.is_free(self, patch: Patch) -> Bool {
  proved require patch.area(@side).is_on_map(@width, @height)
  claim result == is_clear_of(patch, @sites, @side)

  // Squares of one size can't overlap without covering a corner.
  for y in [patch.y, patch.y + @side - 1] {
    for x in [patch.x, patch.x + @side - 1] {
      if @taken[y * @width + x] { return false }
    }
  }

  true
}

// Adds a site, or returns false if it would overlap another.
pub fn Layout.place(edit self, site: T) -> Bool {
  proved require site.ground().area(@side).is_on_map(@width, @height)
  claim result == is_clear_of(site.ground(), old @sites, @side)
  claim @sites == if result { old @sites + [site] } else { old @sites }

  patch = site.ground()
  if not @is_free(patch) { return false }

  occupy(edit @taken, @width, patch, @side)
  @sites.push(site)
  true
}

fn occupy(edit taken: [Bool], width: Side, patch: Patch, side: Int) {
  proved require side >= 1, patch.area(side).is_on_map(width, taken.size / width)
  claim every cell, is_taken in taken {
    is_taken == ((old taken)[cell] or covers(patch, side, width, cell))
  }

  for y in patch.y..patch.y + side {
    start = y * width + patch.x
    taken[start..start + side].fill(true)
  }
}

pub fn Layout.into_sites(take self) -> List<T> { take @sites }
