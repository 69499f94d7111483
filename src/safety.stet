// Whether a grid could be rebuilt after the loss of a whole rack.
import ./layout { Layout }
import ./losses

pub type Safety =
  | rack_safe
  | exposed(List<Size>)  // Losing any one of these racks would make it unrecoverable.
  | unrecoverable

// The racks that the grid is exposed to, lowest first.
pub fn Safety.threats(self) -> List<Size> {
  match self {
    :exposed(racks) => racks
    :rack_safe | :unrecoverable => []
  }
}

pub fn assess(layout: Layout) -> Safety {
  lost = layout.lost()
  if not losses.can_rebuild(lost, layout.shape) { return :unrecoverable }

  var racks = List<Size>()
  by_rack = layout.shape.cells(layout.grid).group_by(cell => layout.home(cell)?.rack)
  for key, cells in by_rack {
    if key is some(rack) and not losses.can_rebuild(cells + copy lost, layout.shape) {
      racks.push(rack)
    }
  }

  if racks.is_empty() { :rack_safe } else { :exposed(racks.sorted()) }
}
