// The state of the interface, and what the officer can do to it. Nothing here draws or saves.
import ./activity { Activity, Kind }
import ./currency { Currency, Exchange }
import ./form { Entry, Form, Row }
import ./household { Household }
import ./interview { Interview }
import ./pages
import ./questions { Question }
import ./typed

pub type Page = household | activity(Size)
pub type Dialog = add_activity | remove_activity | remove_cost(Size) | answer
pub type Screen = home | form(Page) | rice | questions | summary

pub data App {
  interview: Interview,
  screen: Screen = :home,
  // What the money tables are shown in. It's no part of the interview, so it isn't saved.
  currency: Currency,
  dialog: Dialog? = none,
  selected_activity: Size = 0,
  // The activity that's being added. It joins the interview once something is entered about it.
  added: Activity? = none,
  // The selected row of a form or of the questions, and what has been typed there but not yet
  // entered.
  row: Size = 0,
  typed: Text = "",
  // Says why the last key did nothing.
  warning: Text = "",
  // Says why the latest changes aren't in the file that was opened.
  save_warning: Text = "",
}

// An interview that has only just begun starts by asking who the family is.
pub fn App.new(take interview: Interview, shown: Currency = :riel) -> App {
  screen: Screen = if interview.household == Household {} { :form(:household) } else { :home }
  App { interview, screen, currency: shown }
}

pub fn App.go_to(edit self, screen: Screen) {
  (@screen, @added, @row, @typed, @warning) = (screen, none, 0, "", "")
}

pub fn App.exchange(self) -> Exchange {
  Exchange { currency: @currency, rate: @interview.household.rate }
}

// The household as the forms show it, with any activity that's being added.
pub fn App.family(self) -> Household {
  var shown = @interview.household
  if @added is some(blank) { shown.activities.push(blank) }
  shown
}

fn App.change_activities(edit self, change: fn(edit List<Activity>)) {
  var family = @interview.household
  change(edit family.activities)
  @interview.revise(family)
}

pub fn App.edit_activity(edit self, at: Size) {
  @selected_activity = at
  @go_to(:form(:activity(at)))
}

pub fn App.add_activity(edit self, kind: Kind) {
  @dialog = none
  @edit_activity(@interview.household.activities.size)
  @added = Activity { ..kind.blank(), id: @interview.unused_id() }
}

pub fn App.remove_activity(edit self) {
  at = @selected_activity
  @change_activities(activities => { _ = activities.remove(at) })
}

// The selection goes to the row that takes the cost's place.
pub fn App.remove_cost(edit self, activity_at: Size, cost_at: Size) {
  @row = @rows(:activity(activity_at)).find_where(row => row.cost == cost_at)
    else panic("each cost has rows")
  @change_activities(activities => { _ = activities[activity_at].costs.remove(cost_at) })
  @warning.clear()
}

fn fill(page: Page, edit sheet: Form, edit family: Household) {
  match page {
    :household => pages.household_page(edit sheet, edit family)
    :activity(at) => pages.activity_page(edit sheet, edit family.activities[at])
  }
}

pub fn App.rows(self, page: Page) -> List<Row> {
  var sheet = Form.new(), family = @family()
  fill(page, edit sheet, edit family) catch _ { panic("only an entry can be refused") }
  sheet.rows
}

// Stores what's been typed, if anything has. Returns false if it was refused.
fn App.store_typed(edit self, page: Page) -> Bool {
  @warning.clear()
  if not typed.trim(@typed).is_empty() {
    var sheet = Form.new(Entry { row: @row, typed: @typed }), family = @family()
    fill(page, edit sheet, edit family) catch refusal {
      @warning = refusal.message
      return false
    }

    if family != @family() {
      @interview.revise(family)
      @added = none
    }
  }

  @typed.clear()
  true
}

// Leaving a row stores what was typed there.
pub fn App.select_row(edit self, page: Page, row: Size) {
  if row != @row and @store_typed(page) { @row = min(row, @rows(page).size - 1) }
}

// Stores the row and goes on to the next, or leaves the form after its last.
pub fn App.enter_row(edit self, page: Page) {
  if not @store_typed(page) { return }
  if @row + 1 < @rows(page).size { @row += 1 } else { @go_to(:home) }
}

// Drops what's been typed, or leaves the form if nothing has been.
pub fn App.escape_form(edit self) {
  if @typed.is_empty() { @go_to(:home) } else { (@typed, @warning) = ("", "") }
}

pub fn App.begin_answer(edit self, question: Question) {
  (@dialog, @typed, @warning) = (:answer, @interview.note_for(question) else "", "")
}

// Stores the answer, and goes on to the first question that's still open.
pub fn App.finish_answer(edit self, question: Question) {
  @interview.answer(question, typed.trim(@typed))
  @dialog = none
  @select_open_question()
}

fn App.select_open_question(edit self) {
  if @interview.questions().find_where(each => @interview.note_for(each) is none) is some(at) {
    @row = at
  }
}

pub fn App.show_questions(edit self) {
  @go_to(:questions)
  @select_open_question()
}

// Shows the summary, or else the questions that are still open.
pub fn App.close_interview(edit self) {
  if @interview.close() { return @go_to(:summary) }
  @show_questions()
  @warning = "The interview can't close until each question is settled."
}
