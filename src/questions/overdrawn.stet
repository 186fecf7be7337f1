// The questions about using more produce than there was, and the claims that they're always asked.
part of questions

spec fn gives(figures: Balance<Milligrams>, used: Int, available: Int) -> Bool {
  i128(figures.used) == used / milligram and i128(figures.available) == available / milligram
}

spec fn is_overdrawn(subject: Activity) -> Bool {
  subject.terms is :harvest(crop) and balance.uses_too_much(crop)
}

// Whether the question is about this very harvest, with the name and the figures that it has now.
pub spec fn is_about_harvest(question: Question, subject: Activity) -> Bool {
  subject.terms is :harvest(crop)
    and question is :activity(id, name, :overdrawn(figures))
    and id == subject.id
    and name == subject.name
    and gives(figures, balance.harvest_used(crop), balance.harvest_available(crop))
}

spec fn is_about_rice(question: Question, family: Household) -> Bool {
  question is :household(:rice_overdrawn(figures))
    and gives(figures, balance.rice_used(family), balance.rice_available(family))
}

// Whether these questions ask about every story that uses more produce than the family had.
pub spec fn covers_overdrawn(asked: [Question], family: Household) -> Bool {
  (if balance.uses_too_much_rice(family) {
    any question in asked { is_about_rice(question, family) }
  } else {
    true
  })
    and every subject in family.activities {
      if is_overdrawn(subject) {
        any question in asked { is_about_harvest(question, subject) }
      }
    }
}

fn overdraft_question(subject: Activity) -> Question? {
  claim (result is not none) == is_overdrawn(subject)
  claim if result is some(question) { is_about_harvest(question, subject) }

  :harvest(crop) = subject.terms else return none
  figures = balance.of_harvest(crop)
  if figures.is_overdrawn() {
    :activity(subject.id, subject.name, :overdrawn(balance.for_question(figures)))
  } else {
    none
  }
}

fn overdrawn_questions(family: Household) -> List<Question> {
  claim covers_overdrawn(result, family)

  var raised = family.activities.filter_map(overdraft_question)
  all_rice = balance.of_rice(family)
  if all_rice.is_overdrawn() {
    raised.push(:household(:rice_overdrawn(balance.for_question(all_rice))))
  }

  raised
}
