// The pages of the interview: which fields each has, and how the officer asks for them.
import ./form { Form }
import ./household { Household }
import ./typed

pub fn household_page(edit page: Form, edit family: Household) {
  page.ask_name("Household", "Who is the head of the household?", edit family.name)
  page.ask_name("Village", "Which village do they live in?", edit family.village)
  page.ask(
    "People",
    "How many people usually eat here, counting children?",
    edit family.people,
    people => "{people}",
    entered => typed.whole_number_in(entered, 1, 99),
  )
  page.ask(
    "Riel to $1",
    "How many riel does a dollar change for here?",
    edit family.rate,
    rate => rate.with_commas(),
    entered => typed.whole_number_in(entered, 1000, 10_000),
  )
}
