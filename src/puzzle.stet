// A parcel to deliver, on an atlas where that can be done.
import ./atlas { Atlas, Parcel, can_deliver }
import ./guide { Guide }

pub type Puzzle {
  pub readonly title: Text,
  pub readonly story: Text,
  pub readonly guide: Guide,
  pub readonly start: Parcel,
  pub readonly par: Size,
}
  // Every puzzle can be solved in `par` crossings, and no fewer.
  claim can_deliver(@guide.atlas, @start.at, @start.layers, @par)
  claim not can_deliver(@guide.atlas, @start.at, @start.layers, @par - 1)

// Returns none if the parcel can't be delivered.
pub fn Puzzle.of(title: Str, story: Str, atlas: Atlas, start: Parcel) -> Puzzle? {
  claim if result is some(puzzle) { puzzle.guide.atlas == atlas and puzzle.start == start }
  claim if result is none {
    every limit: Int { not can_deliver(atlas, start.at, start.layers, limit) }
  }

  guide = Guide(atlas)
  par = try guide.distance(start)
  Puzzle { title, story, guide, start, par }
}
