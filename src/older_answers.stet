// Older files have no ids. Their answers give an activity's name, and how many questions before
// theirs read the same. This finds the activity that each of those answers is for.
import ./activity { Activity }
import ./interview { Answer, Interview }
import ./questions { Doubt, Question }

data Place { name: Text, doubt: Doubt, earlier: Size }

fn place_of(question: Question) -> Place? {
  match question {
    :about(name, :also_overdrawn(figures, earlier)) => Place {
      name,
      doubt: :overdrawn(figures),
      earlier,
    }
    :about(name, doubt) => Place { name, doubt, earlier: 0 }
    :also_about(name, doubt, earlier) => Place { name, doubt, earlier }
    :activity(_, _, _) | :household(_) => none
  }
}

// The question that an older build shows the answer under.
fn Place.shown_under(self, raised: [Question]) -> Question? {
  raised.filter(question => question.reads_as(@name, @doubt)).get(@earlier)
}

// The question that undoing a slip would bring back, if only one activity could have raised it.
fn Place.waits_for(self, activities: [Activity], raised: [Question]) -> Question? {
  ids = activities.filter_map(subject => if subject.name == @name { subject.id } else { none })

  // The first of several copies isn't asked whether it's entered twice.
  unasked = if @doubt is :entered_twice { 1 } else { 0 }
  if ids.size - unasked - 1 != @earlier { return none }
  question = Question.activity(ids[ids.size - 1], @name, @doubt)
  if raised.has(question) { none } else { question }
}

// An answer whose activity can't be told stays as it is, and never settles anything.
pub fn placed(take older: Interview) -> Interview {
  raised = older.questions()
  var answers = older.answers
  for edit answer in answers {
    place = place_of(answer.question) else continue
    answer.question = place.shown_under(raised)
      else place.waits_for(older.household.activities, raised)
      else answer.question
  }

  Interview(older.household, answers)
}
