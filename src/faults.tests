// Fails the fake disk's calls one at a time.
import io
import system { FakeDisk }
import ./survey { Refusal }

// This only says what type the calling test's disk has.
with Fs, Disk, FileInfo, FileControl = FakeDisk.new()

// Makes one attempt for each call of the disk that an undisturbed attempt makes, and fails that
// call. Returns each attempt's answer, or none where it gave up with the disk's error.
pub fn fail_each_call<T: Owned>(attempt: fn() -> T fails io.Error | Refusal) -> List<T?> {
  var answers = List<T?>()
  loop {
    Fs.failing_calls = [answers.size]
    answer: T? = attempt() catch io.Error(_) { none }
    if not Fs.failing_calls.is_empty() { break }  // The attempt made fewer calls than that.
    answers.push(answer)
  }

  Fs.failing_calls = []
  answers
}
