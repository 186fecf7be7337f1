// A household's story, and its answers to the questions that the story raised.
import ./household { Household }
import ./questions { Question }

pub type Note = Text where not it.is_blank()
pub data Answer { question: Question, note: Note }

pub type Interview {
  pub readonly household: Household,
  // An answer is kept after its question has gone, so that it comes back if a slip is undone.
  pub readonly answers: List<Answer>,
  pub readonly is_closed: Bool = false,
}
  // No interview is closed while a story that uses more produce than there was is unexplained.
  claim if @is_closed { questions.covers_overdrawn(answered(@answers), @household) }

spec fn answered(answers: [Answer]) -> [Question] { answers.map(answer => answer.question) }

pub fn Interview.new(
  take household: Household = Household {},
  take answers: List<Answer> = [],
) -> Interview {
  Interview { household, answers }
}

// A change opens the interview again, since it may raise new questions.
pub fn Interview.revise(edit self, take household: Household) {
  claim @household == old household and @answers == old @answers
  claim @is_closed == (old @is_closed and old household == old @household)

  if household != @household { self = Interview { household, answers: @answers } }
}

pub fn Interview.questions(self) -> List<Question> { questions.raised_by(@household) }

pub fn Interview.note_for(self, question: Question) -> Text? {
  @answers.first_where(answer => answer.question == question)?.note
}

pub fn Interview.open_questions(self) -> List<Question> {
  @questions().filter(question => not @answers.any(answer => answer.question == question))
}

// A blank note takes the answer back. Like any change, that opens the interview again.
pub fn Interview.answer(edit self, take question: Question, note: Str) {
  claim @household == old @household
  claim every other in old @answers {
    if other.question != old question { @answers.has(other) }
  }

  // It never answers another question.
  claim every given in @answers { given.question == old question or (old @answers).has(given) }
  claim if not note.is_blank() {
    any given in @answers { given.question == old question and given.note == note }
  }

  if @note_for(question) == note { return }
  @is_closed = false
  @answers.retain(answer => answer.question != question)
  if not note.is_blank() { @answers.push(Answer { question, note }) }
}

// Closes the interview, and returns true, if every question has an answer.
pub fn Interview.close(edit self) -> Bool {
  claim result == (old self).open_questions().is_empty()
  claim @is_closed == (result or old @is_closed)
  claim @household == old @household and @answers == old @answers

  if not @open_questions().is_empty() { return false }
  @is_closed = true
  true
}

pub fn Interview.status(self) -> Text {
  if @is_closed { "Closed" } else { "Open" }
}
