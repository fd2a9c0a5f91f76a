// The kinds of plan, and all the ways in which they differ.
import ./model/plan { Row }

const carry_on_note = "No tilt would win back enough to be worth it. Carry on as you are."

const undo_note = "An undo to tilts that aren't the usual ones waits for Apply. "
  + "If you change its rows, it's a new plan instead."

// The note is the plan's opening words. The slider's plan leaves the focus on the slider, so that
// it can go on sliding.
pub table Kind     | title: Str              | note: Str?    | way_out: WayOut | takes_focus: Bool {
  suggestion       | "Suggested tilts"       | none          | :go_without     | true
  empty_suggestion | "Suggested tilts"       | carry_on_note | :carry_on       | true
  slider           | "Your tilts"            | none          | :cancel         | false
  undo             | "Undoing the last plan" | undo_note     | :cancel         | true
  edited_undo      | "Your tilts"            | undo_note     | :cancel         | true
}

// The button beside Apply. When it's the one that's advised, it stands out and gets the focus in
// place of Apply, and the plan doesn't ask for rows.
pub table WayOut | label: Str   | answers_advice: Bool | is_advised: Bool {
  go_without     | "Go without" | true                 | false
  carry_on       | "Carry on"   | true                 | true
  cancel         | "Cancel"     | false                | false
}

// A plan that opened as one kind can become another as its rows are edited, and change back. Apply
// undoes the last plan only for `undo`, and treats every other kind as a new plan.
pub fn Kind.with_rows(self, rows: [Row], undo_rows: List<Row>?) -> Kind {
  match self {
    :empty_suggestion if not rows.is_empty() => :suggestion
    :undo if undo_rows != rows => :edited_undo
    else => self
  }
}
