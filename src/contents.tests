import system { FakeDisk }

with Fs, Disk, FileInfo, FileControl = FakeDisk.new()

fn file_of(name: Str, bytes: [u8]) -> io.File {
  Fs.write_file(name, bytes)
  io.open("./{name}")
}

test "a last line counts whether or not it's ended" {
  for (text, lines) in [("", 0), ("a", 1), ("a\n", 1), ("a\r\nb", 2), ("\n\n", 2)] {
    expect of_file(file_of("a", text)).lines == lines
  }
}

test "a file of several chunks is summarized whole" {
  text = "ward,12\n".repeat(20_000)
  expect of_file(file_of("a", text)) == Content {
    size: 160_000,
    lines: 20_000,
    sha256: sha256.sha256(text),
    head_sha256: sha256.sha256(text[..131_072]),
  }
}

test "a file is text unless it has a NUL byte, however far in" {
  text = each("", "ward,12\n".repeat(50_000))
  expect text_of(file_of("a", text)) == copy text.bytes
  expect text_of(file_of("a", text + "\0")) is none
}

test "the overlap ends at the first difference, wherever the chunks end" {
  chunk_size = each(1..8)
  shared = each("", "a", "a\nb\n", "a\nb\nc")
  (left, right) = each(("", ""), ("", "x\n"), ("x\n", ""), ("x\nsame\n", "y\nsame\n"))
  expect overlap(file_of("a", shared + left), file_of("b", shared + right), chunk_size)
    == Overlap { size: shared.size, line_breaks: shared.count("\n") }
}

test "only an offset between two characters of a line is inside it" {
  file = file_of("a", "ab\r\ncd")
  for offset in 0..=6 { expect is_inside_line(file, offset) == (offset is 1 | 5) }
}

fn candidates_of(contents: [Content]) -> Candidates {
  var candidates = Candidates.new()
  for content in reverse contents { candidates.add(content) }
  candidates
}

test "a file's beginnings are found among other contents" {
  long = "a\n".repeat(50_000)
  texts: List<Text> = ["a\n", "b\n", long, long + "b", long + "c\nd"]
  candidates = texts.map(text => of_file(file_of("candidate", text)))
  expect beginnings_among(file_of("a", long + "c\n"), candidates_of(candidates))
    == [candidates[0], candidates[2]]
}

test "every beginning is found, on either side of each head, and nothing that differs" {
  text = "ward,count\nnorth,4\nsouth,9\neast,12\n"
  starts = List.filled_by(text.size, last => copy text[..last + 1])
  others = starts.flat_map(start => ["{start}!", "!{start}"])
  contents = (starts + others).map(other => of_file(file_of("candidate", other)))
  for size in 0..=text.size {
    expect beginnings_among(file_of("a", text[..size]), candidates_of(contents)) == contents[..size]
  }
}
