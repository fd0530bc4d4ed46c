// Counts each connected pattern of three species, as published motif counts do.
import ./plan { Plan }
import ./planner
import ./search
import ./sketch { Sketch }
import ./web { Web }

pub const sketches: List<Text> = [
  "a -> b -> c",
  "a -> b -> c, a -> c",
  "a -> b -> c -> a",
  "a <- b -> c",
  "a -> b <- c",
  "a <-> b -> c",
  "a <-> b <- c",
  "a <-> b <-> c",
  "a <-> b, a -> c <- b",
  "a <-> b, a <- c -> b",
  "a <-> b, a -> c -> b",
  "a <-> b <-> c, a -> c",
  "a <-> b <-> c <-> a",
]

// Returns the induced count of each of those sketches.
pub fn counts(web: Web) -> List<i128> {
  sketches.map(text => {
    drawn = Sketch.parse(text) catch _ { panic("a census's sketches have no mistakes") }
    sketch = drawn.induced()
    search.count(web, Plan.new(sketch, planner.best_order(web, sketch)))
  })
}
