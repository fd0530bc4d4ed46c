// Asks for the rows of the coming candidates early, as a search of a sparse web would otherwise
// spend most of its time waiting for them. Nothing here changes what the search finds.
//
// A row is fetched in two goes: first its place among the starts, and later its keys.
import ./plan { Depth }
import ./rows { Rows }
import ./web { Species }

// How many candidates ahead a row's keys are fetched. Its place is fetched twice as early.
const lead = 12

// A candidate that's met twice takes much longer to try, so its row needs less of a lead.
const long_row_lead = 2

// Fetches the rows of the first few of keys[start..end], and returns the keys to look ahead in.
//
// The first step takes species in order, so the second can look past its row, into the next ones.
// `fetched` is where the second step's last row ended.
pub inline fn begin(
  edit fetched: Int,
  depth: Depth,
  rows: Rows,
  keys: [Species],
  start: Int,
  end: Int,
) -> [Species] {
  from keys

  coming = if depth == 1 { keys } else { keys[..end] }
  if depth > 1 or start - fetched > 4 * lead {
    for species in coming[start..].first_items(2 * lead) { rows.starts.prefetch(species) }
    for species in coming[start..].first_items(lead) { rows.prefetch_row(species) }
  } else {
    for at in fetched..start { row_ahead(rows, coming, at) }
  }

  if depth == 1 { fetched = end }
  coming
}

// Fetches the first keys of a row that comes after that of keys[at].
pub inline fn row_ahead(rows: Rows, keys: [Species], at: Int) {
  place_ahead(rows, keys, at)
  if keys.get(at + lead) is some(species) { rows.prefetch_row(species) }
}

// Does the same for a row that will be read from its end.
pub inline fn row_end_ahead(rows: Rows, keys: [Species], at: Int) {
  place_ahead(rows, keys, at)
  if keys.get(at + lead) is some(species) { rows.prefetch_row_end(species) }
}

// These two fetch much more of each row, for a batch of the species that are met twice.
pub inline fn begin_long_rows(rows: Rows, keys: [Species]) {
  for species in keys.first_items(2 * lead) { rows.starts.prefetch(species) }
  for species in keys.first_items(long_row_lead) { rows.prefetch_long_row(species) }
}

pub inline fn long_row_ahead(rows: Rows, keys: [Species], at: Int) {
  place_ahead(rows, keys, at)
  if keys.get(at + long_row_lead) is some(species) { rows.prefetch_long_row(species) }
}

inline fn place_ahead(rows: Rows, keys: [Species], at: Int) {
  if keys.get(at + 2 * lead) is some(species) { rows.starts.prefetch(species) }
}
