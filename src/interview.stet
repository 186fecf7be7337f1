// A household's story, and its answers to the questions that the story raised.
import ./household { Household }
import ./questions { Question }

pub type Note = Text where not it.is_blank()
pub data Answer { question: Question, note: Note }

// An answer is kept after its question has gone, so that it comes back if a slip is undone.
pub type Interview { pub readonly household: Household, pub readonly answers: List<Answer> }

pub fn Interview.new(
  take household: Household = Household {},
  take answers: List<Answer> = [],
) -> Interview {
  Interview { household, answers }
}

pub fn Interview.revise(edit self, take household: Household) { @household = household }

pub fn Interview.questions(self) -> List<Question> { questions.raised_by(@household) }

pub fn Interview.note_for(self, question: Question) -> Text? {
  @answers.first_where(answer => answer.question == question)?.note
}

pub fn Interview.open_questions(self) -> List<Question> {
  @questions().filter(question => not @answers.any(answer => answer.question == question))
}

// A blank note takes the answer back.
pub fn Interview.answer(edit self, take question: Question, note: Str) {
  @answers.retain(answer => answer.question != question)
  if not note.is_blank() { @answers.push(Answer { question, note }) }
}
