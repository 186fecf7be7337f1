// The state of the interface, and what the officer can do to it. Nothing here draws or saves.
import unicode
import ./activity { Kind }
import ./form { Entry, Form, Row }
import ./household { Household }
import ./pages

pub type Page = household | activity(Size)
pub type Dialog = add_activity | remove_activity | remove_cost(Size)
pub type Screen = home | form(Page) | rice

pub data App {
  household: Household,
  screen: Screen = :home,
  dialog: Dialog? = none,
  selected_activity: Size = 0,
  // The selected row of a form, and what has been typed there but not yet entered.
  row: Size = 0,
  typed: Text = "",
  // Says why the last key did nothing.
  warning: Text = "",
  // Says why the latest changes aren't in the file yet.
  save_failure: Text = "",
}

// An interview that has only just begun starts by asking who the family is.
pub fn App.new(take household: Household) -> App {
  screen: Screen = if household == Household {} { :form(:household) } else { :home }
  App { household, screen }
}

pub fn App.go_to(edit self, screen: Screen) {
  (@screen, @row, @typed, @warning) = (screen, 0, "", "")
}

pub fn App.add_activity(edit self, kind: Kind) {
  (@dialog, @selected_activity) = (none, @household.activities.size)
  @household.activities.push(kind.blank())
  @go_to(:form(:activity(@selected_activity)))
}

pub fn App.remove_activity(edit self) { _ = @household.activities.remove(@selected_activity) }

// The selection goes to the row that takes the cost's place.
pub fn App.remove_cost(edit self, activity_at: Size, cost_at: Size) {
  @row = @rows(:activity(activity_at)).find_where(row => row.cost == cost_at)
    else panic("each cost has rows")
  _ = @household.activities[activity_at].costs.remove(cost_at)
  @warning.clear()
}

// An activity that was added and left untouched was added by mistake.
fn App.leave_form(edit self) {
  @household.activities.retain(each => not each.is_blank())
  @go_to(:home)
}

fn fill(page: Page, edit sheet: Form, edit family: Household) {
  match page {
    :household => pages.household_page(edit sheet, edit family)
    :activity(at) => pages.activity_page(edit sheet, edit family.activities[at])
  }
}

pub fn App.rows(self, page: Page) -> List<Row> {
  var sheet = Form.new(), family = copy @household
  fill(page, edit sheet, edit family) catch _ { panic("only an entry can be refused") }
  sheet.rows
}

// Stores what's been typed, if anything has. Returns false if it was refused.
fn App.store_typed(edit self, page: Page) -> Bool {
  @warning.clear()
  if not unicode.trim(@typed).is_empty() {
    var sheet = Form.new(Entry { row: @row, typed: @typed }), family = @household
    fill(page, edit sheet, edit family) catch refusal {
      @warning = refusal.message
      return false
    }

    @household = family
  }

  @typed.clear()
  true
}

// Leaving a row stores what was typed there.
pub fn App.select_row(edit self, page: Page, row: Size) {
  if row != @row and @store_typed(page) { @row = min(row, @rows(page).size - 1) }
}

// Stores the row and goes on to the next, or leaves the form after its last.
pub fn App.enter_row(edit self, page: Page) {
  if not @store_typed(page) { return }
  if @row + 1 < @rows(page).size { @row += 1 } else { @leave_form() }
}

// Drops what's been typed, or leaves the form if nothing has been.
pub fn App.escape_form(edit self) {
  if @typed.is_empty() { @leave_form() } else { (@typed, @warning) = ("", "") }
}
