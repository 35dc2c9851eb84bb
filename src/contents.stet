// Reads what files hold, a chunk at a time, so that a table of any size takes little memory.
import io
import sha256 { Sha256 }

type ChunkSize = Int where 1 <= it <= 1 << 20

const usual_chunk_size = 1 << 16

// Stands for a file's bytes. It says nothing of the file's name, times or inode, so a fresh copy
// has the same Content.
pub data Content { size: Size, lines: Size, sha256: [u8; 32] }

// Works out the Content of the bytes that it has been given so far.
type Summary { hash: Sha256 = Sha256.new(), line_breaks: Size = 0, is_mid_line: Bool = false }

fn Summary.add(edit self, bytes: [u8]) {
  last = bytes.last() else return
  @hash.add(bytes)
  @line_breaks += count_line_breaks(bytes)
  @is_mid_line = last != '\n'
}

fn Summary.content(self) -> Content {
  Content { size: @hash.size(), lines: @line_breaks + Int(@is_mid_line), sha256: @hash.digest() }
}

fn count_line_breaks(bytes: [u8]) -> Size { bytes.count(byte => byte == '\n') }

pub fn of_file(file: io.File) -> Content {
  var summary = Summary {}
  file.read_with(chunk => summary.add(chunk))
  summary.content()
}

// Returns those of the candidates that the file starts with. They have to be in order of size, so
// that one pass over the file tests them all.
pub fn beginnings_among(file: io.File, candidates: [Content]) -> List<Content> {
  var input = file.reader(), summary = Summary {}, found = List<Content>()
  for candidate in candidates {
    while summary.hash.size() < candidate.size {
      if input.fill(1) == 0 { return found }
      wanted = min(input.buffered().size, candidate.size - summary.hash.size())
      summary.add(input.buffered()[..wanted])
      input.skip(wanted)
    }

    if summary.content() == candidate { found.push(candidate) }
  }

  found
}

// The longest run of bytes that two files both start with.
pub data Overlap { size: Size, line_breaks: Size }

// `splits_line` says that in the later file, the overlap ends inside a line.
pub data Comparison { overlap: Overlap, splits_line: Bool }

// Whether the two agree on their first `size` bytes, and on no more.
pub spec fn is_overlap(earlier: [u8], later: [u8], size: Int) -> Bool {
  0 <= size <= min(earlier.size, later.size)
    and earlier[..size] == later[..size]
    and (size == min(earlier.size, later.size) or earlier[size] != later[size])
}

// Compares the bytes themselves, and not their hashes.
pub fn compare(earlier: io.File, later: io.File) -> Comparison {
  claim never uses files except [files.read]
  claim every old_bytes: List<u8> {
    every new_bytes: List<u8> {
      if succeeds and io.holds(earlier.name, old_bytes) and io.holds(later.name, new_bytes) {
        is_overlap(old_bytes, new_bytes, result.overlap.size)
      }
    }
  }

  shared = overlap(earlier, later)
  Comparison { overlap: shared, splits_line: is_inside_line(later, shared.size) }
}

fn overlap(earlier: io.File, later: io.File, chunk_size: ChunkSize = usual_chunk_size) -> Overlap {
  end = min(earlier.size(), later.size())
  var size = 0, line_breaks = 0
  while size < end {
    invariant 0 <= size <= end
    invariant every old_bytes: List<u8> {
      every new_bytes: List<u8> {
        if io.holds(earlier.name, old_bytes) and io.holds(later.name, new_bytes) {
          end == min(old_bytes.size, new_bytes.size) and old_bytes[..size] == new_bytes[..size]
        }
      }
    }

    wanted = min(chunk_size, end - size)
    left = earlier.read_exact(size, wanted) else fail earlier.error(:changed)
    right = later.read_exact(size, wanted) else fail later.error(:changed)
    matched = matching_size(left, right)
    size += matched
    line_breaks += count_line_breaks(left[..matched])
    if matched < wanted { break }
  }

  Overlap { size, line_breaks }
}

fn matching_size(left: [u8], right: [u8]) -> Size {
  require left.size == right.size
  claim is_overlap(left, right, result)

  if left == right { return left.size }  // This is the usual case, and much faster than the loop.
  var size = 0
  while size < left.size and left[size] == right[size] { size += 1 }
  size
}

// Whether the bytes on both sides of an offset are text of the same line.
fn is_inside_line(file: io.File, offset: Size) -> Bool {
  if offset == 0 or offset >= file.size() { return false }
  around = file.read_exact(offset - 1, 2) else fail file.error(:changed)
  around.all(byte => byte is not '\n' | '\r')
}
