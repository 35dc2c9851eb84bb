// Reads what files hold, a chunk at a time, so that surveying a table takes little memory.
import io
import sha256 { Sha256 }

type ChunkSize = Int where 1 <= it <= 1 << 20

const usual_chunk_size = 1 << 16

// Stands for a file's bytes. It says nothing of the file's name, times or inode, so a fresh copy
// has the same Content. A file's head is its longest start whose size is a power of two.
pub data Content { size: Size, lines: Size, sha256: [u8; 32], head_sha256: [u8; 32] }

// Works out the Content of the bytes that it has been given so far.
type Summary {
  hash: Sha256 = Sha256.new(),
  head_sha256: [u8; 32] = [0; 32],
  line_breaks: Size = 0,
  is_mid_line: Bool = false,
}

fn Summary.add(edit self, bytes: [u8]) {
  last = bytes.last() else return
  rest_of_head = max(head_size_of(@hash.size() + bytes.size) - @hash.size(), 0)
  @hash.add(bytes[..rest_of_head])
  if rest_of_head > 0 { @head_sha256 = @hash.digest() }
  @hash.add(bytes[rest_of_head..])
  @line_breaks += count_line_breaks(bytes)
  @is_mid_line = last != '\n'
}

fn head_size_of(size: Int) -> Int { 1 << (size.bit_width() - 1) }

// Reads on until it has `size` bytes in all. Returns false if the input ends first.
fn Summary.read_to(edit self, size: Int, edit input: io.Reader) -> Bool {
  while @hash.size() < size {
    if input.fill(1) == 0 { return false }
    wanted = min(input.buffered().size, size - @hash.size())
    @add(input.buffered()[..wanted])
    input.skip(wanted)
  }

  true
}

fn Summary.content(self) -> Content {
  Content {
    size: @hash.size(),
    lines: @line_breaks + Int(@is_mid_line),
    sha256: @hash.digest(),
    head_sha256: @head_sha256,
  }
}

fn count_line_breaks(bytes: [u8]) -> Size { bytes.count(byte => byte == '\n') }

pub fn of_file(file: io.File) -> Content {
  var summary = Summary {}
  file.read_with(chunk => summary.add(chunk))
  summary.content()
}

// Returns all of a file, or none if it has a NUL byte. It stops at the first, so that a large
// archive or picture is never in memory.
pub fn text_of(file: io.File) -> List<u8>? {
  var input = file.reader(), text = List<u8>()
  while input.fill(1) > 0 {
    if input.buffered().has(0) { return none }
    text.extend(input.buffered())
    input.skip(input.buffered().size)
  }

  text
}

// Contents that a file may start with. It can only start with those whose heads it starts with, so
// the others cost nothing, however many there are. Each head's sizes are in rising order.
pub type Candidates {
  contents: Set<Content> = Set(),
  sizes_by_head: Map<[u8; 32], List<Size>> = Map(),
  max_size: Size = 0,
}

pub fn Candidates.new() -> Candidates { Candidates {} }

pub fn Candidates.is_empty(self) -> Bool { @contents.is_empty() }

pub fn Candidates.add(edit self, content: Content) {
  @contents.add(content)
  @max_size = max(@max_size, content.size)
  edit sizes = @sizes_by_head.get_or_insert(content.head_sha256, [])
  at = sizes.partition_point(size => size < content.size)
  if sizes.get(at) != content.size { sizes.insert(at, content.size) }
}

// Returns the candidates that the file starts with, shortest first, leaving out an empty one.
pub fn beginnings_among(file: io.File, candidates: Candidates) -> List<Content> {
  var input = file.reader(), summary = Summary {}, found = List<Content>(), head_size = 1
  while head_size <= candidates.max_size and summary.read_to(head_size, edit input) {
    head_size *= 2
    sizes = candidates.sizes_by_head.get(summary.head_sha256) else continue
    for size in sizes {
      if not summary.read_to(size, edit input) { return found }
      beginning = summary.content()
      if candidates.contents.has(beginning) { found.push(beginning) }
    }
  }

  found
}

// The longest run of bytes that two files both start with.
pub data Overlap { size: Size, line_breaks: Size }

// `splits_line` says that in the later file, the overlap ends inside a line.
pub data Comparison { overlap: Overlap, splits_line: Bool }

// Whether the two agree on their first `size` bytes, and on no more.
pub spec fn is_overlap(earlier: [u8], later: [u8], size: Int) -> Bool {
  0 <= size <= min(earlier.size, later.size)
    and earlier[..size] == later[..size]
    and (size == min(earlier.size, later.size) or earlier[size] != later[size])
}

// Compares the bytes themselves, and not their hashes.
pub fn compare(earlier: io.File, later: io.File) -> Comparison {
  claim never uses files except [files.read]
  claim every old_bytes: List<u8> {
    every new_bytes: List<u8> {
      if succeeds and io.holds(earlier.name, old_bytes) and io.holds(later.name, new_bytes) {
        is_overlap(old_bytes, new_bytes, result.overlap.size)
      }
    }
  }

  shared = overlap(earlier, later)
  Comparison { overlap: shared, splits_line: is_inside_line(later, shared.size) }
}

fn overlap(earlier: io.File, later: io.File, chunk_size: ChunkSize = usual_chunk_size) -> Overlap {
  end = min(earlier.size(), later.size())
  var size = 0, line_breaks = 0
  while size < end {
    invariant 0 <= size <= end
    invariant every old_bytes: List<u8> {
      every new_bytes: List<u8> {
        if io.holds(earlier.name, old_bytes) and io.holds(later.name, new_bytes) {
          end == min(old_bytes.size, new_bytes.size) and old_bytes[..size] == new_bytes[..size]
        }
      }
    }

    wanted = min(chunk_size, end - size)
    left = earlier.read_exact(size, wanted) else fail earlier.error(:changed)
    right = later.read_exact(size, wanted) else fail later.error(:changed)
    matched = matching_size(left, right)
    size += matched
    line_breaks += count_line_breaks(left[..matched])
    if matched < wanted { break }
  }

  Overlap { size, line_breaks }
}

fn matching_size(left: [u8], right: [u8]) -> Size {
  require left.size == right.size
  claim is_overlap(left, right, result)

  if left == right { return left.size }  // This is the usual case, and much faster than the loop.
  var size = 0
  while size < left.size and left[size] == right[size] { size += 1 }
  size
}

// Whether the bytes on both sides of an offset are text of the same line.
fn is_inside_line(file: io.File, offset: Size) -> Bool {
  if offset == 0 or offset >= file.size() { return false }
  around = file.read_exact(offset - 1, 2) else fail file.error(:changed)
  around.all(byte => byte is not '\n' | '\r')
}
