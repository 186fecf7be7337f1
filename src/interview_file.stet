// The file that holds one household's interview. If another program changes it, the interview goes
// on in a new file beside it.
import io
import json { Json }
import system { Setting }
import ./household { Household }
import ./interview { Answer, Interview }
import ./older_files

data Saved { household: Household, answers: List<Answer> = [], is_closed: Bool = false }
Saved is Json { is_saved = true }

pub data FileError { message: Text }

pub type InterviewFile {
  // The name that the officer gave. The file has that name until there's a copy.
  given: Setting,
  copy_number: Int? = none,
  pub readonly interview: Interview,
  // What this run last read from the file or wrote to it, or none if there was no file.
  contents: List<u8>?,
  // What it has failed to write since. A save can fail after its bytes have reached the file.
  attempts: List<List<u8>> = [],
  has_saved: Bool = false,
}

// The first copy of sok.json is sok.copy1.json.
fn copy_path(given: Setting, number: Int) -> Path {
  stem = given.with_extension("") else given
  "{stem}.copy{number}.json"
}

pub fn InterviewFile.path(self) -> Path {
  if @copy_number is some(number) { copy_path(@given, number) } else { "{@given}" }
}

pub fn InterviewFile.is_copy(self) -> Bool { @copy_number is not none }

pub fn encode(interview: Interview) -> Text {
  saved = Saved {
    household: interview.household,
    answers: interview.answers,
    is_closed: interview.is_closed,
  }

  json.pretty(json.encode(saved)) + "\n"
}

pub fn decode(contents: [u8]) -> Interview {
  saved = json.decode_saved<Saved>(contents) catch e {
    fail FileError { message: "that file doesn't hold an interview: {e}" }
  }

  var loaded = older_files.upgrade(saved.household, saved.answers)

  // A file that was edited by hand may raise new questions, and then it stays open.
  if saved.is_closed { _ = loaded.close() }
  loaded
}

// A file that isn't there yet is a new interview.
pub fn InterviewFile.open(take given: Setting) -> InterviewFile {
  contents = io.read("{given}") catch e {
    if e.reason is not :missing { fail FileError { message: "can't read the interview: {e}" } }
    return InterviewFile { given, contents: none, interview: Interview() }
  }

  InterviewFile { given, contents, interview: decode(contents) }
}

pub fn InterviewFile.exists(self) -> Bool { @contents is not none }

// Whether what this run saved has been written over, or can no longer be found.
fn InterviewFile.has_lost_work(self) -> Bool {
  if not @has_saved { return false }
  found = io.read(@path()) catch _ { return true }
  @contents != found
}

type ChangedMeanwhile {}

fn InterviewFile.check_unchanged(self, found: [u8]?) {
  if found is some(bytes) and @contents != bytes and not @attempts.any(own => own == bytes) {
    fail ChangedMeanwhile {}
  }
}

// Returns false if something has the name, even a link that leads nowhere.
fn InterviewFile.save_if_free(self, contents: [u8]) -> Bool {
  io.save_new(@path(), contents, wait: 2s) catch io.Error { reason: :exists, .. } { return false }
  true
}

fn InterviewFile.replace(self, contents: List<u8>) {
  // If the other program left the file read-only, `update` would fail without looking at it.
  before: List<u8>? = io.read(@path()) catch io.Error { reason: :missing, .. } { none }
  @check_unchanged(before)

  // Whoever removed the file may be about to write its own, and `update` could replace that.
  if before is none and @save_if_free(contents) { return }
  io.update(@path(), wait: 2s, f: found => {
    @check_unchanged(found)
    copy contents
  })
}

// Moves to the next name that's free. If that can't be written, later saves try it again.
fn InterviewFile.start_copy(edit self, contents: List<u8>) {
  var number = @copy_number else 0
  loop {
    number += 1
    if io.exists(copy_path(@given, number)) { continue }
    (@copy_number, @contents, @attempts) = (number, none, [contents])
    if @save_if_free(contents) { return }
  }
}

fn copy_failure(cause: io.Error) -> FileError {
  FileError { message: "another program has changed the file, and a copy failed too: {cause}" }
}

// Saves the interview if it has changed, or if what was saved is gone. It never replaces what
// another program has written meanwhile.
pub fn InterviewFile.save(edit self, interview: Interview) {
  if interview == @interview and @attempts.is_empty() and not @has_lost_work() { return }
  contents = encode(interview).into_bytes()
  @attempts.push_unique(contents)
  @replace(contents) catch failure {
    match failure {
      ChangedMeanwhile(_) => @start_copy(contents) catch e { fail copy_failure(e) }
      io.Error(e) => fail if @is_copy() { copy_failure(e) } else { FileError { message: "{e}" } }
    }
  }

  (@interview, @contents, @attempts, @has_saved) = (interview, contents, [], true)
}
