// The file that holds one household's interview.
import io
import json { Json }
import ./activity { no_id }
import ./household { Household }
import ./interview { Answer, Interview }
import ./older_answers

data Saved { household: Household, answers: List<Answer> = [], is_closed: Bool = false }
Saved is Json { is_saved = true }

pub data FileError { message: Text }

pub type InterviewFile {
  path: Path,
  pub readonly interview: Interview,
  // What this run last read from the file or wrote to it, or none if there was no file.
  contents: List<u8>?,
  // What it has failed to write since. A save can fail after its bytes have reached the file.
  attempts: List<List<u8>> = [],
}

pub fn encode(interview: Interview) -> Text {
  saved = Saved {
    household: interview.household,
    answers: interview.answers,
    is_closed: interview.is_closed,
  }

  json.pretty(json.encode(saved)) + "\n"
}

fn decode(contents: [u8]) -> Interview {
  saved = json.decode_saved<Saved>(contents) catch e {
    fail FileError { message: "that file doesn't hold an interview: {e}" }
  }

  var loaded = Interview(saved.household, saved.answers)
  is_older = saved.household.activities.all(subject => subject.id == no_id)
  if is_older { loaded = older_answers.placed(loaded) }

  // A file that was edited by hand may raise new questions, and then it stays open.
  if saved.is_closed { _ = loaded.close() }
  loaded
}

// A file that isn't there yet is a new interview.
pub fn InterviewFile.open(take path: Path) -> InterviewFile {
  contents = io.read(path) catch e {
    if e.reason is not :missing { fail FileError { message: "can't read the interview: {e}" } }
    return InterviewFile { path, contents: none, interview: Interview() }
  }

  InterviewFile { path, contents, interview: decode(contents) }
}

pub fn InterviewFile.exists(self) -> Bool { @contents is not none }

// Saves the interview if it has changed, unless another program has written the file meanwhile.
pub fn InterviewFile.save(edit self, interview: Interview) {
  if interview == @interview and @attempts.is_empty() { return }
  contents = encode(interview).into_bytes()
  @attempts.push_unique(contents)
  io.update(@path, wait: 2s, f: found => {
    if found is some(bytes) and @contents != bytes and not @attempts.any(own => own == bytes) {
      fail FileError { message: "another program has changed the file" }
    }

    copy contents
  }) catch io.Error(e) {
    fail FileError { message: "{e}" }
  }

  (@interview, @contents, @attempts) = (interview, contents, [])
}
