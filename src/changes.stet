// Numbers a dataset's versions, and classes each change from one to the next.
import ./contents { Comparison, Content }
import ./snapshots { Position }

// Versions are numbered from 1, in the order in which their contents first appeared.
pub data Version { number: Int, content: Content, first_seen: Position }

pub type Change =
  | added(lengthens_last_line: Bool)
  | rewritten(from_line: Int)
  | returned
  | cut_short  // An unfinished snapshot has just the start of the current version.

pub spec fn is_true_of(change: Change, old_bytes: [u8], new_bytes: [u8]) -> Bool {
  match change {
    :added(_) => new_bytes.starts_with(old_bytes)
    :rewritten(_) => not new_bytes.starts_with(old_bytes)
    :cut_short => old_bytes.starts_with(new_bytes)
    :returned => true  // That depends on the earlier versions, and not on these two.
  }
}

pub type Versions {
  pub readonly current: Version,
  by_content: Map<Content, Version>,
  finished_so_far: Set<Content> = Set(),  // The contents of the finished copies up to this point.
}
  claim every content, version in @by_content { version.content == content }

pub fn Versions.new(content: Content, at: Position) -> Versions {
  first = Version { number: 1, content, first_seen: at }
  var by_content = Map<Content, Version>()
  by_content[content] = first
  Versions { current: first, by_content }
}

// Notes that a finished snapshot holds the current version.
pub fn Versions.note_finished_copy(edit self) { @finished_so_far.add(@current.content) }

// Takes in contents that differ from the current version's. `is_finished` is about their copy.
pub fn Versions.record(
  edit self,
  content: Content,
  comparison: Comparison,
  at: Position,
  is_finished: Bool,
) -> Change {
  require content != @current.content
  claim every old_bytes: List<u8> {
    every new_bytes: List<u8> {
      if old_bytes.size == old @current.content.size
          and new_bytes.size == content.size
          and old_bytes != new_bytes
          and contents.is_overlap(old_bytes, new_bytes, comparison.overlap.size) {
        is_true_of(result, old_bytes, new_bytes)
      }
    }
  }

  claim if result is :cut_short {
    not is_finished and @current == old @current
  } else {
    @current.content == content and (result is :returned) == (old @by_content).has(content)
  }

  earlier = @current.content
  overlap = comparison.overlap

  // This is what a broken download leaves. It isn't a version, so the next copy is compared with
  // the one before it.
  if not is_finished and overlap.size == content.size { return :cut_short }

  if @by_content.get(content) is some(version) {
    @current = version
    return :returned
  }

  @current = Version { number: @by_content.size + 1, content, first_seen: at }
  @by_content[content] = @current
  if overlap.size == earlier.size and content.size > earlier.size {
    // A broken download usually stops inside a line, and completing that line alters nothing.
    // A later finished copy of the shorter version doesn't show that it had been published by now.
    :added(comparison.splits_line and @finished_so_far.has(earlier))
  } else {
    :rewritten(overlap.line_breaks + 1)
  }
}
