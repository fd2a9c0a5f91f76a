# Taking a Tower Offline

This is a console for a small, simulated mobile network, in a web page with no server. Climbers have
to go up one of seven towers, and its antennas must be off while they're there. Meanwhile, the 488
people in the valley keep making calls. You tilt the neighboring antennas to cover the gap, get the
crew up and down again, and lose as few calls as you can.

## Running it

The console is written in Stet, and needs Node 22.15 or later. Its tests also need Chromium, and
Python 3.10 or later.

    stet run               # serves the page at http://127.0.0.1:8080
    stet test --scripts    # runs the tests, which takes several minutes
    stet prove             # proves the claims

## Working one job

A job takes two or three minutes. The panel on the right gives advice, and the button to press next
stands out. The clock runs on while you read, so press P to pause it, or F to hurry a wait.

1. Open `http://127.0.0.1:8080/?seed=2`, and press "Start the job". The tower is Millbrook.
2. Press "Suggest tilts". A plan opens, which tilts Beacon Hill SW from 11° to 1° and Quarry NW from
   11° to 6°. With Millbrook off, it gains 5.61 km² and 133 people, and loses 0.96 km² and under 1
   person. Press "Apply 2 tilts".
3. When the motors stop, press "Fade out", and watch the calls move to the neighbors. When it's safe
   to climb, press "Send the crew up".
4. Partway through the repair, Quarry NW fails. Press "Restart it". Whenever the advice asks for
   tilts or a new plan, press "Suggest tilts" and then the button that stands out.
5. When the crew is down, press "Fade in". When the advice says so, press "Restore the tilts", and
   later "Close the job".

The report then counts the calls that you lost. That figure depends on when you pressed each button.

## What's proved and what's only tested

These are proved, for the simulation and the functions behind the controls:

- An antenna can't transmit while its crew is aloft.
- Every call is carried by one antenna at most, and is counted once.
- A plan's forecast has what it loses as well as what it gains, exactly, for where the motors stop.
- Only applying a plan with its forecast can send a motor anywhere but to its usual tilt.
- An undo sends every motor back to where it was heading before the plan.
- A job passes the check for closing only when everything is restored.

All that the page draws and says is only tested, and so is that each control calls the right
function with the present network. The same goes for the strength of the signals, where the 488
people are, how long things take, the search for tilts, the failure, the advice and the replays. The
proofs don't rule out a panic, but none of them rests on a check at run time.

## The rules

A rule with a ✓ is proved, or checked by the compiler. Every other rule is only tested.

### The job

- You can give the orders in any sequence, and the equipment refuses what's unsafe.
- ✓ The check for closing a job passes exactly when the repair is done, the crew is down, and every
  antenna is working at full power and at its usual tilt.
- "Close the job" heeds that check. The report then sets your dropped and blocked calls beside two
  replays of the same day. One follows all the advice, and the other just cuts the power.
- One neighboring antenna fails partway through the repair. It's picked beforehand, from the
  suggestion for an untouched network, so that the replays have the same failure.
- An address such as `/?seed=7` gives the same day of calls and the same failure every time. That
  day is already running while you read the work order.

### The crew and the equipment

- ✓ From the order to climb until the crew is back on the ground, that tower's three antennas are
  switched off, carry no calls and send no signal, whatever orders, failures and restarts come.
- ✓ Fading in is refused only while the crew is aloft. Climbing is refused only if the tower is
  still on or fading, or is already repaired.
- ✓ A cut, a fade out, the order to come down and a tilt are never refused. So the lockout doesn't
  cover the motors, which can turn while the crew is aloft.
- ✓ An order changes just the antennas that it's meant for.
- ✓ An antenna that has failed stays silent until its restart is over.

### Service and calls

- Ground has service if its strongest signal is strong enough, and stands out from the rest.
  Otherwise it's a *hole* or has *interference*. The map dims the gaps of an ordinary day.
- ✓ A forecast, the map and the phones all work out service in the same way, which picks the
  strongest antenna and never a silent one.
- ✓ A call has one antenna at most. An antenna uses one channel for each of its calls, and never
  more than 36.
- ✓ Every call that's dialed is counted once, as in progress, completed, dropped or blocked.
- ✓ A phone that dials gets the strongest antenna if the ground has service and that antenna has a
  free channel. Otherwise its call is *blocked*.
- ✓ No call is on a silent antenna. When one goes silent, its calls are *dropped*, and no others are
  touched.
- ✓ A call is also dropped at its eighth second in a row on a signal too poor to hold it, and no
  sooner, unless it moves just then. It can move only to the strongest antenna.
- Dialing and the poor signal are proved for one phone in one second. It's only tested that every
  phone is dealt with each second, that a call starts with no poor seconds, that it moves when it
  should, and that hanging up completes it.
- The counts cover the whole valley from the job's start, so they include the few calls that any day
  loses.

### Making a plan

A *plan* is a list of rows, each with a tilt for one antenna, which you can edit and judge before
any motor turns. "Suggest tilts", the side view's slider and some undos each open one.

- Suggested tilts are chosen for the time when the tower is off and a failed antenna is still
  silent. A neighbor that's fading in counts as back.
- You can add a row, set its tilt from 0° to 12°, untick it or remove it. A new row is ticked, at
  the tilt that its motor is heading for. Setting the tilt of an unticked row leaves it unticked.
- The slider sets and ticks its antenna's row. If no plan is open, it opens one with that row alone,
  which has Cancel in place of "Go without".
- Apply counts the ticked rows that change a tilt.
- ✓ An antenna never has two rows.
- ✓ Opening, editing or cancelling a plan leaves the whole job as it was.
- ✓ Applying a plan sends the motors to just its ticked tilts. No other order, and no passing
  second, sends a motor anywhere but to its usual tilt.
- ✓ A plan can't be applied without its forecast. Outside the replays, only the function behind
  Apply applies a plan, or an undo that needs a forecast.
- ✓ Applying or undoing a plan changes only where motors are heading. Each antenna's power, switch,
  failure or restart and present tilt stay as they were, and so does the crew.
- Neither applying nor undoing a plan touches any call.

### A plan's forecast

- ✓ The *forecast* compares a plan with leaving the tilts alone. It has exactly the hectares that
  lose service and those that gain it, and counts just the people on them.
- ✓ It has a *total* of the ticked rows for each of five networks. One has the powers as they are
  now. The others have the tower off or at full power, each before and after a failed antenna's
  restart.
- ✓ It judges each row beside the other ticked rows, on the network of the total that's selected.
- A plan opens on the total with the tower off or, once the repair is done, with every antenna on.
  That total comes first, and any other for the same network is left out. The map and the crowding
  follow the selected total, and one of the totals comes true once the fades and the restart are
  over.
- ✓ Each person is counted once, under the strongest antenna where there's service, and otherwise as
  having none. A silent antenna has nobody.
- People are counted as they're spread on average. A figure between 0 and 1 shows as "under 1", and
  any other as the nearest whole. A gain is never netted against a loss.
- The plan says how many people have no service before and after it, and the Antennas tab says how
  many each antenna serves.
- ✓ An antenna is *crowded* from 90.5 people, which shows as more than 90.
- The plan names each antenna that it would leave crowded, and the map marks it. You can still apply
  it.
- Every plan says, between its totals and Apply: "Before and after are both for where the motors
  stop. More can be lost while they turn, or during a fade."

### Undoing a plan

- ✓ "Undo the last plan" sends every motor to where it was heading just before the last plan was
  applied, so it leaves alone those that the plan didn't change.
- ✓ It goes back one step. There's nothing to undo in a new job, after an undo, or after "Restore
  the tilts", even if that moved nothing. No other order, and no passing second, changes what there
  is to undo, and nor do "Go without", "Carry on" and Cancel.
- ✓ An undo happens at once exactly when every motor would go back to its usual tilt. Any other undo
  needs a forecast of just its own rows.
- An undo that happens at once gives no warning. Any other opens as a plan, with a row for each
  antenna that would go back, and waits for Apply. Cancel leaves it for later. While its rows are
  changed it's a new plan, headed "Your tilts".
- You can undo at any stage of an open job, but a new try at the same day has nothing to undo.
- The log says "The last plan was undone.", and then names each antenna that's sent back, in the
  order of the side view's list.

### The advice

- The advice asks for tilts at the start, and again at the failure. Apply, an undo, "Go without" and
  "Carry on" each answer it, and Cancel doesn't. An undo never brings it back.
- A plan goes stale when the failed antenna has faded back in to −30 dB. Unless the repair is done,
  the advice then asks once for a new one, whatever tilts you made.
- Until you restart the failed antenna, "Restart it" is in the banner, and is the advised button in
  "Cover the gap".
- The advice to restore the tilts doesn't wait for a late restart. Until the failed antenna is back
  to −30 dB, it warns that restoring them also ends any cover that they give it.
- The advice never suggests an undo, and the replays make none.

### The clock, the keys and the screen

- Fast runs until there's something new to do, as when a plan goes stale. It doesn't stop when the
  advice to restore the tilts only changes its words.
- The clock is held while a plan, the help or a question is open.
- P pauses, F goes fast and ? opens the help, except while the focus is in a drop-down list or a
  dialog.
- A plan that a button opens starts with its heading in view and clear of the map. However small the
  window, it never starts scrolled past any of its losses, and Apply is below the totals.
- Apply takes the focus, or "Carry on" does, only if the whole plan is in view. Otherwise the
  heading does. A plan that the slider opens leaves the focus on the slider.
- In high contrast, dark or light, a plan's tilts show whole. The map keeps its colors, and so do
  the legend's keys and the bars.
- ✓ The page saves nothing.

## Known limits

- Stet's pages are experimental. The console has been tried only in Chromium, and high contrast only
  as Chromium emulates it.
- In high contrast, the advised button and the lit step don't stand out, and a light theme makes the
  side view's caption hard to read.
- On a small screen, you have to scroll to see all of a plan.
- A forecast takes every motor to be where it will stop, both before the plan and after it. So it
  leaves out ground that a turning motor is about to lose, and ground that's lost only in passing,
  as the motors turn or partway through a fade. In the minute that the suggested tilts take, up to
  about 0.5 km² more can be without service at once, and your own tilts can lose more.
- A reload gives up the job without asking.
- The radio model has distance, the shadows of hills and the shape of a beam, with figures chosen to
  make a good exercise. It's no tool for planning a real network.

## The code

`site/src/model/` has the rules and the simulation, with no vars or views.

- The lockout is in `equipment.stet`, and the calls are in `exchange.stet`, `network.stet` and
  `traffic.stet`.
- A plan's rows are in `plan.stet`, and the search for tilts is in `suggestion.stet`. What a plan
  gains and loses is in `forecast.stet`, which counts people with `census.stet` and `crowds.stet`.
- `job.stet` holds one job. Its parts in `job/` have the orders, applying and undoing plans, the
  surprise, the advice and the readings, each with its claims.
- The log's sentences are in `log.stet`, and the report's replays are in `replay.stet`.

`site/src/` has the page. `console.stet` holds the job, its stage and the clock, and
`current_plan.stet` holds the plan that's open. `plan_kind.stet` says how the kinds of plan differ,
and the other files draw the page.

Each file of page tests is named for the behavior that it checks, and their shared helpers are in
`driver.tests`. The model's tests are beside its files, and work a job with `job_driver.tests`.
`test/forced_colors.py` looks at high contrast, which a page test can't turn on.

Some checks repeat the code on purpose, so that one slip can't change both. Don't merge a spec
function, a figure that a claim writes out, or a test's own reckoning with the code that it checks.
That goes above all for `model/plain_calls.tests`, a plain account of the calls that the tests
compare with every call in every second.

The page uses Stet's look, data_table, zoomable, tabs, dialog, toasts, tooltips, shortcuts and
icons. It leaves out extra/panes, since the map's shape sets the layout, and combobox, since a plain
select is enough for 21 antennas. A plan's rows are a list of controls, and not a data_table, since
they have nothing to sort and must fit a narrow panel.
