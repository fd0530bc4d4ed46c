// Cuts a web's file or stream into pieces of whole lines, and has all cores scan them.
import cores
import io
import parallel
import ./web_file { Loader, NamedWeb, Scan }

// Text is scanned while it's still in the cache of the core that read it.
const buffer_size = 64 * 1024

const largest_piece = 512 * 1024
const smallest_piece = 8 * 1024
const pieces_per_round = 16

// Huge pages save a few percent of the time, but would double a small web's memory.
const large_file = 16 * 1024 * 1024

// Reads standard input if there's no path.
pub fn read_web(path: Path?, keeps_names: Bool) -> NamedWeb {
  var loader = Loader.new()
  match regular_file(path) {
    some(file) if file.size() > smallest_piece => read_file(file, edit loader)
    some(file) => read_stream(file.reader(), edit loader)
    none => read_stream(io.reader_or_stdin(path), edit loader)
  }

  loader.finish(keeps_names)
}

// Opens the input, if it can be read at any place.
fn regular_file(path: Path?) -> io.File? {
  name = path else return io.open_stdin()
  stat = try (io.stat(name) catch _ { none })  // Opening it as a stream will say what's wrong.
  if stat.kind is :file { io.open(name) } else { none }
}

// Returns the size of the next round's pieces, given the last's.
fn next_size(size: Int, loader: Loader) -> Int {
  (F64(size) * loader.pace).to_int_clamped(smallest_piece, largest_piece)
}

fn read_file(file: io.File, edit loader: Loader) {
  size = file.size()
  if size > large_file { cores.use_huge_pages() }
  var at = 0, piece_size = smallest_piece
  while at < size {
    // Even the last round has a few pieces for each core.
    step = min(piece_size, max((size - at).ceil_div(pieces_per_round), smallest_piece))
    starts = List.filled_by(min(pieces_per_round, (size - at).ceil_div(step)), n => at + n * step)
    loader.add(cores.map(starts, start => {
      scan_piece(file, size, start, min(start + step, size), loader)
    }))

    at += starts.size * step
    piece_size = next_size(piece_size, loader)
  }
}

// Scans the lines whose first bytes are in `start..end`, a buffer at a time.
fn scan_piece(file: io.File, size: Int, start: Int, end: Int, loader: Loader) -> Scan {
  var scan = Scan.new(end - start)
  var buffer = List.filled(min(end - start + 256, buffer_size), u8(0))

  // The piece begins after the first line break from the byte before it on.
  var at = max(start - 1, 0), is_in_line = start > 0
  while at < end and not scan.has_problem() {
    edit bytes = buffer.first_items(size - at)

    // As with a Reader, it's an error if the file has become shorter since it was opened.
    if file.read_at(at, edit bytes) < bytes.size { fail file.error(:busy) }
    first = if is_in_line {
      bytes.find_or_end('\n') + 1
    } else if at == 0 {
      mark_size(bytes)
    } else {
      0
    }

    if first > bytes.size {
      at += bytes.size
    } else if at + first >= end {
      break
    } else if lines_end(bytes, end - at, at + bytes.size == size) is some(last) {
      loader.scan(bytes[first..last], edit scan)
      (at, is_in_line) = (at + last, false)
    } else {
      buffer.grow_by(buffer.size, 0)
    }
  }

  scan
}

// Returns the end of the whole lines that start before `limit`, or none if there is no whole line.
fn lines_end(bytes: [u8], limit: Int, is_at_end: Bool) -> Int? {
  if limit <= bytes.size and bytes[limit - 1..].find('\n') is some(at) { return limit + at }
  if is_at_end { bytes.size } else { bytes.find_last('\n').map(at => at + 1) }
}

fn read_stream(take reader: io.Reader, edit loader: Loader) {
  var unfinished = List<u8>(), bytes_read = 0, step = smallest_piece, has_ended = false
  while not has_ended {
    var pieces = List<List<u8>>()

    // The first rounds take only what has come, so a bad line that's typed is refused at once.
    round_start = bytes_read
    while not has_ended
        and bytes_read - round_start <= min(round_start / 2, step * pieces_per_round) {
      var piece = unfinished.take()
      has_ended = not read_lines(edit reader, min(step, round_start), edit piece, edit unfinished)
      if bytes_read == 0 { piece.remove_range(0, mark_size(piece)) }
      bytes_read += piece.size
      pieces.push(piece)
    }

    loader.add(parallel.map(pieces, piece => loader.scan_of(piece)))
    step = next_size(step, loader)
  }
}

// Adds to `piece` until it has `wanted` bytes or so and ends a line, and leaves what came after
// that in `rest`. Returns false if the input ended first.
fn read_lines(
  edit reader: io.Reader,
  wanted: Int,
  edit piece: List<u8>,
  edit rest: List<u8>,
) -> Bool {
  piece.reserve(wanted)
  while reader.fill(1) > 0 {
    chunk = reader.buffered()
    last = if piece.size + chunk.size >= wanted { chunk.find_last('\n') } else { none }
    cut = if last is some(at) { at + 1 } else { chunk.size }
    piece.extend(chunk[..cut])
    rest.extend(chunk[cut..])
    reader.skip(chunk.size)
    if last is not none { return true }
  }

  false
}

// Returns the size of the byte-order mark that a text begins with, or 0.
fn mark_size(text: [u8]) -> Int {
  if text.starts_with("\u{feff}") { 3 } else { 0 }
}
