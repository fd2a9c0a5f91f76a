# Reviews

The bug below is fixed, and the owner has settled every question. README.md has today's rules.

## 2027-01-09, a second look

**One small bug was found,** in how a plan is drawn. None was found in the rules or the counts.

### The bug

**In high-contrast mode, a plan's rows show tilts of 1°, 11° and 12° all as "1".**

- **Input.** Turn on forced colors, as a Windows contrast theme does. This was seen with Chromium's
  emulation of `forced-colors: active`, at 1440 × 900. At `/?seed=2`, start the job and suggest
  tilts. Set Quarry NW to 12°, and add a row for Larch Wood NE.
- **The right answer.** The rows go from 11° to 1°, 12° and 11°, and read so in ordinary colors.
  They're what tells the technician where Apply will send each motor.
- **What it did.** Each box is cut off partway through its first digit, so all three read "From 11°
  to 1". A tilt up, a tilt down and no change look alike. The suggested 6° is only part of a digit.
  The legend's keys for Gained, Lost and Crowded are blank too.

### What was tried

- **The released page, in Chromium.** A whole job by keyboard alone, and a new try with the replays'
  worker blocked. Both reports had the ticket's figures for both replays.
- **The clock and the controls.** The help and Start over on top of an open plan, Escape from each
  dialog, the slider by keys and by touch, sorting the Antennas tab, and a petal on a zoomed map.
- **The largest input.** A plan of 21 rows, which took under 0.1 s to edit and was then applied and
  undone, and a job left running for 150 of the valley's minutes. Nothing panicked.
- **The search for tilts, after 56 random plans at the seven towers.** It always settled within two
  suggestions, and none added more than one person to those with no service.
- **The advice, at each tower with three seeds.** It always lost fewer calls than fading with no
  tilts. Skipping its last plan saved at most three calls, and cost up to 29.

### For the owner to decide

README.md names the first, second and last. The earlier review's five questions are still open.

1. **Should the advice to restore the tilts wait for a late restart?** At `/?seed=1`, choose Larch
   Wood and follow the advice until Westmere E fails. Apply a new suggestion, but restart it only
   once the repair is done. After the fade in, with over three minutes of the restart left, the
   advice says "The tilts now only cause interference". They're still covering for it, and restoring
   them takes the people with no service from 4 to 20. In the model that lost 24 calls, against 10
   for waiting until the antenna was back.
2. **Should a plan report what it loses partway through a fade?** At Millbrook, the first
   suggestion's worst total loses 3 people. With the tower at −20 dB, which the advised fade passes
   through, the same tilts lose 16 and gain 10. In the model, Larch Wood's first suggestion loses
   about 19 midway, against under 3 in its totals. It's brief, and cost few calls at Millbrook.
3. **May a motor turn on the tower that the crew is on?** Cut the power at Millbrook and send the
   crew up. While they're repairing, slide Millbrook NE to 0° and apply that. It turns under "Locked
   out", with no warning. The spec forbids only transmitting, and README.md says that a tilt is
   never refused, but a real lockout might cover the motors too.
4. **Should "Restart it" be beside the advice?** At 768 × 1024 or 844 × 390, apply the first
   suggestion, cut the power and send the crew up. When the neighbor fails, the only button that
   restarts it is above the top of the window, and the clock runs on. The step that's lit offers
   just "Suggest tilts" and "Undo the last plan".
5. **Should a reload ask first?** Start over asks before it gives up a job. A reload, with the crew
   aloft, goes straight back to the work order.

## 2027-01-09, after "Undo the last plan"

**No bug was found.**

### What was tried

- **The built page, in Chromium.** Two whole jobs, through to the report, a new try and the next
  job, one of them with a restart left until after the repair. Undo at the start, with the tower
  off, when the plan went stale and after the repair, and with its rows changed.
- **Doing things twice.** Double clicks on Suggest tilts, Remove, Apply and Undo, and Enter held
  down on Suggest tilts. P with the focus on each kind of control, and after a control had gone.
- **Odd input.** Seeds that were empty, negative, huge, repeated or not numbers, and windows from
  360 to 1280 px wide, upright and on their side.
- **About 1,700 random clicks and slides.** Nothing panicked, and the tower never showed power or a
  call while its crew was aloft.
- **The model, at all seven towers with ten seeds each.** Both replays always closed the job, and
  the advice always lost fewer calls than a cut. The suggested tilts lost at most 0.48 km² in
  passing, which is within README.md's figure.

### For the owner to decide

These are gaps that README.md names. Each is at Millbrook, at `/?seed=2`, paused and then started.

1. **Should a plan open at its top on a phone?** At 375 × 667, apply the first suggestion, cut the
   power and send the crew up. When Quarry NW fails, restart it and suggest tilts. The page scrolls
   to Apply, with all four rows and the first two totals out of sight. The totals in view lose 8 and
   14 people. The worst, which loses 27, and the selected one are seen only by scrolling up. So the
   plan can be applied without having shown those losses.
2. **Should an undo to the usual tilts warn of what it loses?** Follow the advice until it's safe to
   climb, and undo. It happens at once, as the ticket asks, and people with no service go from under
   1 to 134. In two minutes, 39 calls were dropped and 40 blocked. The advice still said only that
   it's safe to climb, and the undo can't be undone.
3. **Should a plan say that it's compared with where the motors will stop?** Straight after that
   undo, with the clock paused, slide Beacon Hill SW to 10°. It's still at 1°, and nearly everyone
   has service. The plan says "Loses 0.21 km², 0 people" and "People with no service go from 134 to
   124". Nothing in the plan says that the 134 haven't lost their service yet.
4. **Should every undo be one press?** Apply the first suggestion, slide Beacon Hill SW to 9°, apply
   that and undo. The ticket has the motor turn back at once, but a plan opens and waits for Apply.
   This is README.md's open question. It also comes up on the advised path, in undoing the plan that
   answers the failure.
5. **Is loss in passing still fine to leave out, now that plans are made by hand?** When it's safe
   to climb, plan Raven Crag SE to 6° and Quarry NW to 11°. The plan says that it loses 4 people.
   By the model's figures, about 25 have lost service partway through the turn. That's brief, and
   cost one call on the page.
