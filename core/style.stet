// How large markers are, and how readily they slide and merge.

import ./geometry { Length }

pub type MarkerSize = Int where 1 <= it <= 2_147_483_647

// The size of a marker that needn't be square.
pub data Extent { width: MarkerSize, height: MarkerSize }

pub fn Extent.square(size: MarkerSize) -> Extent { Extent { width: size, height: size } }

pub fn Extent.at_least(self, size: MarkerSize) -> Extent {
  Extent { width: max(@width, size), height: max(@height, size) }
}

pub fn Extent.exceeds(self, other: Extent) -> Bool {
  @width > other.width or @height > other.height
}

pub fn Extent.longer_side(self) -> MarkerSize { max(@width, @height) }

// Everything is in pixels. Distances along the rim stretch a little at the corners, where the
// pixels within a marker's width count as half.
pub data Style {
  // A plain marker is a square. These are its widths with a single member, and with more.
  single_size: MarkerSize = 28,
  group_size: MarkerSize = 36,

  // The least space between a marker and another marker or a blocked area.
  gap: Length = 4,

  // The least space between a marker and the viewport's edge.
  margin: Length = 8,

  // Targets that are this close along the rim share a marker.
  merge_distance: Length = 20,

  // How far a marker may be pushed by its neighbors. Past that, markers merge instead.
  max_slide: Length = 48,

  // How much farther a target has to move to undo a merge or a shrinking, or to send its marker
  // back to the other end of a blocked stretch.
  stickiness: Length = 12,
}

pub fn Style.largest_size(self) -> MarkerSize { max(@single_size, @group_size) }

pub fn Style.size_for(self, members: Int) -> MarkerSize {
  if members > 1 { @group_size } else { @single_size }
}

// Any marker may become a group, so it takes at least the larger size each way.
pub fn Style.room_for(self, size: Extent?) -> Extent {
  if size is some(own) { own.at_least(@largest_size()) } else { Extent.square(@largest_size()) }
}

// The room that a marker needs on each side of its center, with its half of the gap.
pub fn Style.radius_for(self, size: MarkerSize) -> Length { (size + @gap).ceil_div(2) }
