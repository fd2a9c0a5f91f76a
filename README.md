# Taking a Tower Offline

A console for a small mobile network, in a web page with no server. Climbers have to go up one of
seven towers, while nearly 500 people in the valley below keep making calls. You get the crew up and
down again, and lose as few calls as you can.

    stet run               # serves it at http://127.0.0.1:8080, and needs Node 22.15 or later
    stet test --scripts    # needs Chromium, and Python 3.10 or later for the script in test/
    stet prove

It's written in Stet, whose pages are experimental. It has been tried only in Chromium.

## How to use it

Choose a tower and start the job, which takes two or three minutes. The panel on the right says what
to do next, but you can give the orders in any sequence, and the equipment refuses what's unsafe.

1. **Suggest tilts.** That opens a plan, with the ground and the people that it would gain and lose.
   Change it as you like, and then apply it. If it's a mistake, press "Undo the last plan".
2. **Fade the tower out,** and watch its calls move. Or cut the power, and watch them drop.
3. **Send the crew up.** While they work, a neighbor will fail, and the plan will go stale. Until
   you restart it, "Restart it" is in the banner, and is the advised button in "Cover the gap".
4. **Fade in, restore the tilts and close the job.** The report counts the dropped and blocked
   calls, beside two replays of the same day: one that follows all the advice, and one that just
   cuts the power.

P pauses, F goes fast until there's something new to do, and ? opens the help, except while the
focus is in a drop-down list or a dialog. An address such as `/?seed=7` gives the same day of calls
and the same failure every time. That day is already running while you read the work order.

In high-contrast mode, dark or light, a plan's tilts show whole. The map keeps its colors, and so do
the legend's keys and the bars.

## Plans

A suggestion is a plan, which you can edit and judge before any motor turns.

- **A plan that a button opens** starts with its heading in view and clear of the map. However small
  the window, it never starts scrolled past any of its losses. Apply is below the totals. It takes
  the focus, or "Carry on" does, only if the whole plan is in view, and otherwise the heading does.
- **Rows.** You can add a row for any antenna that has none, set its tilt from 0° to 12°, untick it
  or remove it. A new row is ticked, at the tilt that its motor is heading for. Apply counts the
  ticked rows that change a tilt, and answers the advice to ask for tilts. Setting a tilt in a row
  that's unticked leaves it so.
- **The side view's slider** sets and ticks that antenna's row. If no plan is open, it opens one
  with that row alone, and keeps the focus. That plan has Cancel in place of "Go without", which
  leaves the advice alone.
- **Totals.** There's one for each network that the tilts will meet. The rows, the map and the
  crowding are for the one that's selected, and each row is judged beside the other ticked rows. A
  plan opens on the tower being off or, once the repair is done, on every antenna being on. That
  total comes first, and any other that's the same network is left out.
- **People** are counted as they're spread on average. A forecast counts each of the 488 once, under
  the strongest antenna where there's service, and otherwise as having none. A figure between 0 and
  1 shows as "under 1", and any other as the nearest whole. A gain is never netted against a loss.
- **Crowding.** The plan says how many people have no service before and after it, and the Antennas
  tab how many each antenna serves. One that shows more than 90 afterwards is crowded, so the plan
  names it and the map marks it. That's a warning, and you can still apply the plan.
- **A plan goes stale** when the failed antenna has faded back in to −30 dB. Unless the repair is
  done, the advice then asks once for a new one, whatever tilts you made, and Fast stops.

A plan reports where motors and fades stop, and not ground that's lost only in passing. In the
minute that the motors take to make the suggested tilts, up to about 0.5 km² more can be without
service at once, and your own tilts can lose more. Partway through a fade, the loss isn't reported
either. So every plan says, between its totals and Apply: "Before and after are both for where the
motors stop. More can be lost while they turn, or during a fade."

## Undoing a plan

"Undo the last plan" sends each antenna that the last applied plan changed back to the tilt that it
was heading for just before, and leaves the others alone. It works at any stage of an open job.

- **It goes back one step,** and can't itself be undone. There's nothing to undo before the first
  plan of a job or a new try, after an undo, or after "Restore the tilts", even if that moved
  nothing. "Go without", "Carry on" and Cancel don't change what there is to undo.
- **If every motor would go back to its usual tilt,** the undo happens at once, with no warning.
- **An undo to any other tilt shows its forecast and waits for Apply.** It opens as a plan, with a
  row for each antenna that would go back, and Cancel leaves it for later. With its rows changed
  it's a new plan, headed "Your tilts".
- **It answers the advice** to ask for tilts, and never brings that back. The advice never suggests
  an undo, and the replays make none.
- **The log** says "The last plan was undone.", and then names each antenna that's sent back, in the
  order of the side view's list.

## The rules, and what's proved

The proofs are about the simulation and the functions behind the controls. That each control calls
the right function, and all that the page draws and says, are only tested. Page tests read back its
figures, shapes and charts.

**An antenna can't transmit while its crew is aloft.** These are proved:

- From the order to climb until the crew is back on the ground, that tower's three antennas are
  switched off, carry no calls and send no signal, whatever orders, failures and restarts come.
- Fading in is refused only while the crew is aloft. Climbing is refused only if the tower is still
  on or fading, or is already repaired. A cut, a fade out, a tilt and the order to come down are
  never refused.
- An order changes just the antennas that it's meant for.
- An antenna that has failed stays silent until its restart is over.

How long a fade, a climb, the repair and a restart take is only tested.

**Every call is carried by one antenna at most.** A call has room to record only one. These are
proved too:

- An antenna uses one channel for each of its calls, and never more than 36.
- Every call that's dialed is counted once: as in progress, completed, dropped or blocked.
- No call is on a silent antenna. When one goes silent, its calls are counted as dropped, and no
  others are touched.
- A phone that dials gets the strongest antenna if the ground has service and that antenna has a
  free channel. Otherwise its call is counted as blocked.
- A weak signal drops a call at its eighth weak second in a row and no sooner, unless the call moves
  just then. It can move only to the strongest antenna.

The last two are proved for one phone in one second. It's only tested that every phone is dealt with
each second, that a call starts with no weak seconds, that it moves when it should, and that hanging
up counts as completing it. Those tests compare every call, every second, with a plain account of
the rules that's written separately.

**A suggested tilt always reports the ground that loses coverage as well as the ground that gains
it.** A plan can't be made without its report. It's proved that the report lists exactly the
hectares that lose service and those that gain it, and counts just the people on them:

- For the ticked rows together, on five networks. One has the powers as they are now. The others
  have the tower off or at full power, each before and after a failed antenna's restart.
- For each row beside the other ticked ones, on the network that's selected.

The report takes every motor to be where it will stop, both before the plan and after it. So it
leaves out ground that's lost only in passing, and ground that a turning motor is about to lose.

The report, the map and the phones all work out service in the same way. It's proved that this picks
the strongest antenna, and never a silent one. The signals themselves, and so where there's service,
are only tested. So is that the page asks for a report on the present network, and that one of its
totals comes true once the fades and the restart are over.

**No motor is sent anywhere but to its usual tilt, unless you apply a plan that showed the ground
and the people that it loses as well as gains.** These are proved:

- No other order, and no passing second, sends a motor anywhere but to its usual tilt.
- Applying a plan sends the motors to just its ticked tilts.
- An undo happens at once exactly when it sends motors only to their usual tilts. Any other needs a
  report on just its own moves.

The compiler checks that a plan can't be applied without its report. It also checks that, outside
the replays, only the function behind Apply applies a plan or an undo that has a report. That the
report is on the page, and where the page is scrolled to, are only tested. On a small screen you
have to scroll to see it all.

**After an undo, every motor is heading where it was just before that plan was applied.** It's
proved that applying a plan records where all 21 were heading, and that an undo sends them there.
So is that a new job has no such record, that an undo or "Restore the tilts" clears it, and that no
other order or passing second changes it. It's only tested that a new try has nothing to undo, that
Apply makes an undo only if its rows are unchanged, and that an undo answers the advice.

**Applying or undoing a plan changes only where motors are heading.** It's proved that each
antenna's power, switch, failure or restart and present tilt stay as they were, and the crew too.
That the calls are left alone, by a plan or by an undo, is only tested.

**A forecast counts each of the 488 people once.** It's proved that each antenna's figure is exactly
the people on the ground with service where it's the strongest, that a silent antenna has none, and
that those figures and the people with no service add up to everyone. So is that an antenna counts
as crowded from 90.5 people. Where people are on average, and that there are 488, is only tested.

**Opening, editing or cancelling a plan changes nothing in the network.** It's proved that each of
those leaves the whole job as it was, and that an antenna never has two rows.

**A job can be closed only when everything is restored.** It's proved that the check passes exactly
when the repair is done, the crew is down, and every antenna is working at full power and at its
usual tilt. That the page heeds the check is only tested.

The rest is only tested: the search for tilts, the surprise, the seed, the advice, the replays, the
holding of the clock, which total a plan opens on, and Apply's count. The advice's words are checked
against the equipment in every second of generated jobs. `test/forced_colors.py` looks at
high-contrast mode, as Chromium emulates it, since a page test can't turn that on.

The proofs don't rule out a panic. No rule above rests on a check at run time, and the compiler
checks that the page uses no storage.

## Where the brief was silent

- Ground has service if its strongest signal is strong enough, and stands out from the rest.
  Otherwise it's a *hole* or has *interference*. The map dims the gaps of an ordinary day.
- A call is *dropped* if its antenna goes silent, or after eight seconds of a signal too poor to
  hold it. It's *blocked* if it can't start, for want of service or of a free channel on the
  strongest antenna. The counts cover the whole valley from the job's start, so they include the few
  calls that any day loses.
- A plan is compared with leaving the tilts alone. Suggested tilts are chosen for the time when the
  tower is off and a failed antenna is still silent. A neighbor that's fading in counts as back.
- The surprise is the failure of one neighboring antenna, partway through the repair. It's picked
  beforehand, from the suggestion for an untouched network, so that the replays have the same one.
- The advice to restore the tilts doesn't wait for a late restart. Until the failed antenna has
  faded back in to −30 dB, it warns that restoring them also ends any cover that they give it. Fast
  doesn't stop when those words change, since there's nothing new to do.
- The lockout covers transmitting, and not the motors, which can turn while the crew is aloft.
- The clock is held while a plan, the help or a question is open.
- Nothing is saved, and a reload gives up the job without asking.
- The radio model has distance, the shadows of hills and the shape of a beam, with figures chosen to
  make a good exercise. It's no tool for planning a real network.

## The code

`site/src/model/` has the rules and the simulation, with no vars or views. The brief's three rules
are in `equipment.stet`, `exchange.stet` with `network.stet`, and `suggestion.stet`. A plan's rows
are in `plan.stet`, and its people in `census.stet` and `crowds.stet`. `job.stet` applies and
undoes it. In `site/src/`, `console.stet` and `offer.stet` hold most of the page's state, and the
other files draw it. `model/plain_calls.tests` is the plain account of the calls, and mustn't share
their code.

The page uses Stet's look, data_table, zoomable, tabs, dialog, toasts, tooltips, shortcuts and icons.
It leaves out extra/panes, since the map's shape sets the layout, and combobox, since a plain select
is enough for 21 antennas. A plan's rows are a list of controls, and not a data_table, since they
have nothing to sort and must fit a narrow panel.
