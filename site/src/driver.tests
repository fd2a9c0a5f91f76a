// Helpers for the page's tests.
import test_tabs { BrowserTab, becomes_true, css, open_tab, wait }
import ./drawings
import ./model/grid { Cell }
import ./model/job { Job }
import ./model/towers { Tower }
import ./model/valley { Valley }

// The first step has a button of the same name.
pub const restart_in_banner = css(".alarm button", text: "Restart it")

// The page with its clock paused, on the same day as `model_job`.
pub fn open_console(seed: Int = 1) -> BrowserTab {
  tab = open_tab("/?seed={seed}")
  tab.click("Pause")
  tab.set_frame_rate(4)
  tab
}

pub fn model_job(valley: Valley, tower: Tower = :millbrook) -> Job { Job(valley, tower, 1) }

pub fn started_console(seed: Int = 1, tower: Tower = :millbrook) -> BrowserTab {
  tab = open_console(seed)

  // Choosing another tower sets the clock going again.
  if tower != :millbrook {
    for button in [tower.label, "Pause"] { tab.click(button) }
  }

  tab.click("Start the job")
  tab
}

// Runs the clock until the element has this text, and pauses again.
pub fn run_until(tab: BrowserTab, selector: Str, text: Str) {
  tab.click("Fast")
  expect becomes_true(60s, () => text_of(tab, selector).contains(text))
  tab.click("Pause")
}

// Lets about this many of the valley's seconds pass, and pauses again.
pub fn run_for(tab: BrowserTab, seconds: Int) {
  tab.click("Play")
  wait(Duration.from_ms(seconds * 1000 / 15 + 300))
  tab.click("Pause")
}

pub fn job_seconds(tab: BrowserTab) -> Int {
  parts = text_of(tab, "#job-time").split(':').list().filter_map(part => part.to_int())
  parts[0] * 60 + parts[1]
}

pub fn text_of(tab: BrowserTab, selector: Str) -> Text { tab.texts(css(selector)).join("|") }

pub fn number_in(tab: BrowserTab, selector: Str) -> Int {
  text_of(tab, selector).to_int() else panic("{selector} isn't a number")
}

pub fn path_of(tab: BrowserTab, selector: Str) -> Text {
  tab.attribute(css(selector), "d") else panic("{selector} has no path")
}

pub fn cells_of(tab: BrowserTab, selector: Str) -> List<Cell> {
  drawings.cells_inside(path_of(tab, selector))
}

// Each row's name, and the tilts that it goes from and to.
pub fn rows_in(tab: BrowserTab) -> List<Text> {
  (names, starts) = (tab.texts(css("li .what b")), tab.texts(css("li small")))
  List.filled_by(names.size, i => {
    "{names[i]}: {starts[i]} {tab.value("Degrees down for {names[i]}")}°"
  })
}

// The open plan says what its figures leave out, after all of its totals and just before Apply.
pub fn expect_caveat(tab: BrowserTab) {
  parts = tab.texts(css("aside .total, aside p, aside .row button")).reversed()
  expect parts[1].starts_with("Apply")
  expect parts[2]
    == "Before and after are both for where the motors stop. "
      + "More can be lost while they turn, or during a fade."
}

// Presses the buttons, and returns the lines that the log gains, oldest first.
pub fn logged_by(tab: BrowserTab, buttons: [Str]) -> List<Text> {
  lines_before = tab.count(css(".log li"))
  for button in buttons { tab.click(button) }
  tab.texts(css(".log span")).reversed()[lines_before..]
}

// The report's table, as far as the calls that a plain cut blocks.
pub fn report_cells(tab: BrowserTab) -> Text { tab.texts(css("dialog tbody td"))[..13].join("|") }

pub fn add_row(tab: BrowserTab, name: Str) {
  tab.type("Antenna to add", name)
  tab.click("Add a row")
}

pub fn slide(tab: BrowserTab, name: Str, degrees: Int) {
  tab.type("Antenna", name)
  tab.type("Degrees down", "{degrees}")
}

// Slides the selected antenna to a new tilt, and applies the plan that opens.
pub fn tilt_by_hand(tab: BrowserTab, degrees: Int) {
  tab.type("Degrees down", "{degrees}")
  tab.click("Apply 1 tilt")
}

pub fn apply_suggestion(tab: BrowserTab) {
  tab.click("Suggest tilts")
  tab.click(css("aside .primary"))
}

pub fn work_until_failure(tab: BrowserTab) {
  apply_suggestion(tab)
  run_until(tab, ".advice", "Fade the tower")
  tab.click("Fade out")
  run_until(tab, ".advice", "safe to climb")
  tab.click("Send the crew up")
  run_until(tab, ".advice", "A neighbor has failed")
}

// The quick way to the failure, which comes at 6:15 with seed 2.
pub fn cut_until_failure(tab: BrowserTab) {
  apply_suggestion(tab)
  for button in ["Cut the power", "Send the crew up"] { tab.click(button) }
  run_until(tab, ".advice", "A neighbor has failed")
}

// Does all that's advised, except for putting the tilts back.
pub fn repair_with_care(tab: BrowserTab) {
  work_until_failure(tab)
  tab.click(restart_in_banner)
  apply_suggestion(tab)
  run_until(tab, ".advice", "Ask for a new plan")
  apply_suggestion(tab)
  finish_repair(tab)
}

pub fn finish_repair(tab: BrowserTab) {
  run_until(tab, ".advice", "The crew is down")
  tab.click("Fade in")
  run_until(tab, ".advice", "put them back")
}

pub fn restore_and_close(tab: BrowserTab) {
  tab.click("Restore the tilts")
  run_until(tab, ".advice", "Everything is as it was")
  tab.click("Close the job")
  expect becomes_true(1s, () => tab.count(css("#verdict")) == 1)
}
