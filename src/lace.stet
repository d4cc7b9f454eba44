// A pattern of holes, with no chart yet.
import ./chart { Width, max_rows }

// `holes` has an item for each stitch.
pub data Lace { width: Width, holes: List<Bool> }
  where holes.size % width == 0, width <= holes.size <= max_rows * width
