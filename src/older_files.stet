// Brings the answers that earlier builds saved up to date.
import ./activity { Activity, no_id }
import ./household { Household }
import ./interview { Answer, Interview }
import ./questions { Doubt, Question }

// The interview that a file holds, whichever build wrote it.
pub fn upgrade(household: Household, take answers: List<Answer>) -> Interview {
  for edit answer in answers { round_late_rice(edit answer.question) }
  loaded = Interview(household, answers)
  if is_from_before_ids(household) { placed(loaded) } else { loaded }
}

// The question about a normal year's late rice once had its weight to the milligram.
fn round_late_rice(edit question: Question) {
  if edit question is :household(:rice_runs_out(gap)) {
    gap.lacking = gap.lacking.to_nearest_gram()
  }
}

fn is_from_before_ids(household: Household) -> Bool {
  household.activities.all(subject => subject.id == no_id)
}

// Before activities had ids, an answer gave its activity's name, and how many questions before its
// own read the same.
data Place { name: Text, doubt: Doubt, earlier: Size }

fn place_of(question: Question) -> Place? {
  match question {
    :about(name, :also_overdrawn(figures, earlier)) => Place {
      name,
      doubt: :overdrawn(figures),
      earlier,
    }
    :about(name, doubt) => Place { name, doubt, earlier: 0 }
    :also_about(name, doubt, earlier) => Place { name, doubt, earlier }
    :activity(_, _, _) | :household(_) => none
  }
}

// The question that an older build shows the answer under.
fn Place.shown_under(self, raised: [Question]) -> Question? {
  raised.filter(question => question.reads_as(@name, @doubt)).get(@earlier)
}

// The question that undoing a slip would bring back, if only one activity could have raised it.
fn Place.waits_for(self, activities: [Activity], raised: [Question]) -> Question? {
  ids = activities.filter_map(subject => if subject.name == @name { subject.id } else { none })

  // The first of several copies isn't asked whether it's entered twice.
  unasked = if @doubt is :entered_twice { 1 } else { 0 }
  if ids.size - unasked - 1 != @earlier { return none }
  question = Question.activity(ids[ids.size - 1], @name, @doubt)
  if raised.has(question) { none } else { question }
}

// Gives each answer to the activity that it's for. One whose activity can't be told stays as it is,
// and never settles anything.
fn placed(take older: Interview) -> Interview {
  raised = older.questions()
  var answers = older.answers
  for edit answer in answers {
    place = place_of(answer.question) else continue
    answer.question = place.shown_under(raised)
      else place.waits_for(older.household.activities, raised)
      else answer.question
  }

  Interview(older.household, answers)
}
