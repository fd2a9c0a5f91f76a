// Helpers for the page's tests, with one for each action. In order, they open the page, read it,
// run its clock, work on a plan and take a job through its steps.
import test_tabs { BrowserTab, becomes_true, css, open_tab, wait }
import ./drawings
import ./model/grid { Cell }
import ./model/job { Job }
import ./model/towers { Tower, name_of }
import ./model/valley { Valley }

// The first step has a button of the same name.
pub const restart_in_banner = css(".alarm button", text: "Restart it")

// The page with its clock paused, on the same day as `model_job`.
pub fn open_console(seed: Int = 1) -> BrowserTab {
  tab = open_tab("/?seed={seed}")
  tab.click("Pause")
  tab.set_frame_rate(4)
  tab
}

pub fn model_job(valley: Valley, tower: Tower = :millbrook) -> Job { Job(valley, tower, 1) }

pub fn started_console(seed: Int = 1, tower: Tower = :millbrook) -> BrowserTab {
  tab = open_console(seed)

  // Choosing another tower sets the clock going again.
  if tower != :millbrook {
    for button in [tower.label, "Pause"] { tab.click(button) }
  }

  tab.click("Start the job")
  tab
}

pub fn with_suggestion(seed: Int = 1) -> BrowserTab {
  tab = started_console(seed)
  tab.click("Suggest tilts")
  tab
}

pub fn text_of(tab: BrowserTab, selector: Str) -> Text { tab.texts(css(selector)).join("|") }

pub fn number_in(tab: BrowserTab, selector: Str) -> Int {
  text_of(tab, selector).to_int() else panic("{selector} isn't a number")
}

pub fn job_seconds(tab: BrowserTab) -> Int {
  parts = text_of(tab, "#job-time").split(':').list().filter_map(part => part.to_int())
  parts[0] * 60 + parts[1]
}

pub fn path_of(tab: BrowserTab, selector: Str) -> Text {
  tab.attribute(css(selector), "d") else panic("{selector} has no path")
}

pub fn cells_of(tab: BrowserTab, selector: Str) -> List<Cell> {
  drawings.cells_inside(path_of(tab, selector))
}

// Each row's name, and the tilts that it goes from and to.
pub fn rows_in(tab: BrowserTab) -> List<Text> {
  (names, starts) = (tab.texts(css("li .what b")), tab.texts(css("li small")))
  List.filled_by(names.size, i => {
    "{names[i]}: {starts[i]} {tab.value("Degrees down for {names[i]}")}°"
  })
}

// The gain and the loss of a plan's row or total.
pub fn figures(tab: BrowserTab, selector: Str) -> Text { text_of(tab, "{selector} .ground span") }

// The log's lines, oldest first.
pub fn log_of(tab: BrowserTab) -> List<Text> { tab.texts(css(".log span")).reversed() }

// Presses the buttons, and returns the lines that the log gains.
pub fn logged_by(tab: BrowserTab, buttons: [Str]) -> List<Text> {
  lines_before = log_of(tab).size
  for button in buttons { tab.click(button) }
  log_of(tab)[lines_before..]
}

// The report's table, as far as the calls that a plain cut blocks.
pub fn report_cells(tab: BrowserTab) -> Text { tab.texts(css("dialog tbody td"))[..13].join("|") }

// Runs the clock until the element has this text, and pauses again.
pub fn run_until(tab: BrowserTab, selector: Str, text: Str) {
  tab.click("Fast")
  expect becomes_true(60s, () => text_of(tab, selector).contains(text))
  tab.click("Pause")
}

// Lets about this many of the valley's seconds pass, and pauses again.
pub fn run_for(tab: BrowserTab, seconds: Int) {
  tab.click("Play")
  wait(Duration.from_ms(seconds * 1000 / 15 + 300))
  tab.click("Pause")
}

// Goes fast until the console slows down by itself, pauses, and returns the log's newest line.
pub fn news_after_waiting(tab: BrowserTab) -> Text {
  tab.click("Fast")
  expect becomes_true(20s, () => tab.attribute("Play", "aria-pressed") == "true")
  tab.click("Pause")
  log_of(tab).last() else panic("the job has started")
}

// Plays no more than a second in each frame, and pauses in the very second that the condition comes
// true. It uses the keys, so as not to scroll, and so the focus mustn't be in a drop-down list.
pub fn step_until(tab: BrowserTab, condition: fn() -> Bool) {
  tab.set_frame_rate(30)
  tab.press("p")
  expect becomes_true(5s, condition)
  tab.press("p")
  tab.set_frame_rate(4)
}

// Runs the clock to just this time, and pauses again.
pub fn run_to(tab: BrowserTab, minutes: Int, seconds: Int) {
  goal = minutes * 60 + seconds
  if job_seconds(tab) < goal - 30 {
    tab.press("f")
    expect becomes_true(60s, () => job_seconds(tab) >= goal - 30)
    tab.press("p")
  }

  step_until(tab, () => job_seconds(tab) == goal)
}

pub fn add_row(tab: BrowserTab, name: Str) {
  tab.type("Antenna to add", name)
  tab.click("Add a row")
}

pub fn set_row(tab: BrowserTab, name: Str, degrees: Int) {
  tab.type("Degrees down for {name}", "{degrees}°")
}

// Slides the antenna that's named, or else the one that the side view already shows.
pub fn slide(tab: BrowserTab, degrees: Int, antenna: Str? = none) {
  if antenna is some(name) { tab.type("Antenna", name) }
  tab.type("Degrees down", "{degrees}")
}

// Slides an antenna to a new tilt, and applies the plan that opens.
pub fn tilt_by_hand(tab: BrowserTab, degrees: Int, antenna: Str? = none) {
  slide(tab, degrees, antenna: antenna)
  tab.click("Apply 1 tilt")
}

pub fn tilt_all_21(tab: BrowserTab) {
  for id in 0..21 { slide(tab, 12, antenna: name_of(id)) }
  tab.click("Apply 21 tilts")
}

pub fn apply_suggestion(tab: BrowserTab) {
  tab.click("Suggest tilts")
  tab.click(css("aside .primary"))
}

pub fn go_without(tab: BrowserTab) {
  for button in ["Suggest tilts", "Go without"] { tab.click(button) }
}

pub fn cut_and_climb(tab: BrowserTab) {
  for button in ["Cut the power", "Send the crew up"] { tab.click(button) }
}

pub fn climb_until_failure(tab: BrowserTab) {
  tab.click("Send the crew up")
  run_until(tab, ".advice", "A neighbor has failed")
}

// The quick way to the failure, which comes at 6:15 with seed 2.
pub fn cut_until_failure(tab: BrowserTab) {
  tab.click("Cut the power")
  climb_until_failure(tab)
}

pub fn fade_out(tab: BrowserTab) {
  tab.click("Fade out")
  run_until(tab, ".advice", "safe to climb")
}

// The advised way to the failure.
pub fn work_until_failure(tab: BrowserTab) {
  apply_suggestion(tab)
  run_until(tab, ".advice", "Fade the tower")
  fade_out(tab)
  climb_until_failure(tab)
}

// Restarts the neighbor, and applies a suggestion for its time down and another for its return.
pub fn handle_failure(tab: BrowserTab) {
  tab.click(restart_in_banner)
  apply_suggestion(tab)
  run_until(tab, ".advice", "Ask for a new plan")
  apply_suggestion(tab)
}

pub fn fade_in(tab: BrowserTab) {
  tab.click("Fade in")
  run_until(tab, ".advice", "put them back")
}

pub fn finish_repair(tab: BrowserTab) {
  run_until(tab, ".advice", "The crew is down")
  fade_in(tab)
}

// Does all that's advised, except for putting the tilts back.
pub fn repair_with_care(tab: BrowserTab) {
  work_until_failure(tab)
  handle_failure(tab)
  finish_repair(tab)
}

pub fn restore_tilts(tab: BrowserTab) {
  tab.click("Restore the tilts")
  run_until(tab, ".advice", "Everything is as it was")
}

// Closes the job, and waits for the report's replays.
pub fn close_and_report(tab: BrowserTab) {
  tab.click("Close the job")
  expect becomes_true(1s, () => tab.count(css("#verdict")) == 1)
}

pub fn restore_and_close(tab: BrowserTab) {
  restore_tilts(tab)
  close_and_report(tab)
}

// Plans of every size that a button can open.
pub type Scene = two_rows | no_rows | four_totals | short_undo | longest_undo

// Returns the buttons that open the scene's plan and close it.
pub fn set_scene(tab: BrowserTab, scene: Scene) -> (Text, Text) {
  match scene {
    :two_rows => ("Suggest tilts", "Go without")
    :no_rows => {
      apply_suggestion(tab)
      ("Suggest tilts", "Carry on")
    }
    :four_totals => {
      apply_suggestion(tab)
      cut_until_failure(tab)
      ("Suggest tilts", "Go without")
    }
    :short_undo => {
      for degrees in [1, 9] { tilt_by_hand(tab, degrees) }
      ("Undo the last plan", "Cancel")
    }
    :longest_undo => {
      apply_suggestion(tab)
      tilt_all_21(tab)
      ("Undo the last plan", "Cancel")
    }
  }
}
