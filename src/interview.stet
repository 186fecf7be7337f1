// A household's story, and its answers to the questions that the story raised.
import ./activity { Activity, Id, no_id }
import ./household { Household }
import ./questions { Question }

pub type Note = Text where not it.is_blank()
pub data Answer { question: Question, note: Note }

pub type Interview {
  pub readonly household: Household,
  // An answer is kept after its question has gone, so that it comes back if a slip is undone.
  pub readonly answers: List<Answer>,
  pub readonly is_closed: Bool = false,
}
  // No interview is closed while a story that uses more produce than there was is unexplained.
  claim if @is_closed { questions.covers_overdrawn(answered(@answers), @household) }

  // An answer names its activity by id, so it can't be for two of them.
  claim @household.activities.all_distinct(subject => subject.id)

spec fn answered(answers: [Answer]) -> [Question] { answers.map(answer => answer.question) }

pub proof fn no_question_covers_two_harvests(
  interview: Interview,
  question: Question,
  first: Int,
  second: Int,
) {
  spec activities = interview.household.activities

  require 0 <= first < second < activities.size
  require questions.is_about_harvest(question, activities[first])

  claim not questions.is_about_harvest(question, activities[second])
}

// The ids that activities have, and those of deleted ones that still have answers.
fn ids_in_use(activities: [Activity], answers: [Answer]) -> Set<Id> {
  claim every subject in activities { result.has(subject.id) }
  claim every given in answers {
    if given.question is :activity(id, _, _) { result.has(id) }
  }

  Set.of(
    activities.map(subject => subject.id)
      + answers.filter_map(given => given.question.activity_id())
  )
}

fn first_unused(used: Set<Id>) -> Id {
  claim result != no_id and not used.has(result)

  var id = no_id + 1
  while used.has(id) { id += 1 }
  id
}

// An activity with no id gets a new one, and so does one that repeats an id in an edited file.
pub fn Interview.new(
  take household: Household = Household {},
  take answers: List<Answer> = [],
) -> Interview {
  var family = household, used = ids_in_use(family.activities, answers)
  for at in 0..family.activities.size {
    id = family.activities[at].id
    if id == no_id or family.activities[..at].any(other => other.id == id) {
      family.activities[at].id = first_unused(used)
      used.add(family.activities[at].id)
    }
  }

  Interview { household: family, answers }
}

// The id for a new activity, which can't inherit the answers of a deleted one.
pub fn Interview.unused_id(self) -> Id {
  claim every subject in @household.activities { subject.id != result }
  claim every given in @answers { given.question.activity_id() != result }

  first_unused(ids_in_use(@household.activities, @answers))
}

// A change opens the interview again, since it may raise new questions.
pub fn Interview.revise(edit self, take household: Household) {
  require Set.of(household.activities.map(subject => subject.id)).size == household.activities.size
  claim @household == old household and @answers == old @answers
  claim @is_closed == (old @is_closed and old household == old @household)

  if household != @household { self = Interview { household, answers: @answers } }
}

pub fn Interview.questions(self) -> List<Question> { questions.raised_by(@household) }

pub fn Interview.note_for(self, question: Question) -> Text? {
  @answers.first_where(answer => answer.question == question)?.note
}

pub fn Interview.open_questions(self) -> List<Question> {
  @questions().filter(question => not @answers.any(answer => answer.question == question))
}

// A blank note takes the answer back. Like any change, that opens the interview again.
pub fn Interview.answer(edit self, take question: Question, note: Str) {
  claim @household == old @household
  claim every other in old @answers {
    if other.question != old question { @answers.has(other) }
  }

  // It never answers another question.
  claim every given in @answers { given.question == old question or (old @answers).has(given) }
  claim if not note.is_blank() {
    any given in @answers { given.question == old question and given.note == note }
  }

  if @note_for(question) == note { return }
  @is_closed = false
  @answers.retain(answer => answer.question != question)
  if not note.is_blank() { @answers.push(Answer { question, note }) }
}

// Closes the interview, and returns true, if every question has an answer.
pub fn Interview.close(edit self) -> Bool {
  claim result == (old self).open_questions().is_empty()
  claim @is_closed == (result or old @is_closed)
  claim @household == old @household and @answers == old @answers

  if not @open_questions().is_empty() { return false }
  @is_closed = true
  true
}

pub fn Interview.status(self) -> Text {
  if @is_closed { "Closed" } else { "Open" }
}
