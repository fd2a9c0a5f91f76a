// Where the page scrolls to, and what gets the focus, when a button opens a plan.
import page

// Shows as much of the plan as fits, from its heading down.
pub fn show_from_heading(advised_button_id: Str) {
  // Each scroll goes only as far as it has to. The first brings in the end of the plan, and if that
  // pushes the heading out, the second goes back just far enough to show it.
  Window.scroll_into_view("plan-buttons")
  Window.scroll_into_view("plan-heading")
  await next_draw()

  // The browser scrolls to whatever takes the focus, so a button gets it only if the whole plan is
  // in view.
  buttons = page.rect("#plan-buttons") else return
  (_, window_height) = Window.size()
  is_all_in_view = buttons.y + buttons.height <= F64(window_height)
  Window.focus(if is_all_in_view { advised_button_id } else { "plan-heading" })
}
