# Reviews

## 2027-01-09, after "Undo the last plan"

**No bug was found.**

### What was tried

- **The built page, in Chromium.** Two whole jobs, through to the report, a new try and the next
  job, one of them with a restart left until after the repair. Undo at the start, with the tower
  off, when the plan went stale and after the repair, and with its rows changed.
- **Doing things twice.** Double clicks on Suggest tilts, Remove, Apply and Undo, and Enter held
  down on Suggest tilts. P with the focus on each kind of control, and after a control had gone.
- **Odd input.** Seeds that were empty, negative, huge, repeated or not numbers, and windows from
  360 to 1280 px wide, upright and on their side.
- **About 1,700 random clicks and slides.** Nothing panicked, and the tower never showed power or a
  call while its crew was aloft.
- **The model, at all seven towers with ten seeds each.** Both replays always closed the job, and
  the advice always lost fewer calls than a cut. The suggested tilts lost at most 0.48 km² in
  passing, which is within README.md's figure.

### For the owner to decide

These are gaps that README.md names. Each is at Millbrook, at `/?seed=2`, paused and then started.

1. **Should a plan open at its top on a phone?** At 375 × 667, apply the first suggestion, cut the
   power and send the crew up. When Quarry NW fails, restart it and suggest tilts. The page scrolls
   to Apply, with all four rows and the first two totals out of sight. The totals in view lose 8 and
   14 people. The worst, which loses 27, and the selected one are seen only by scrolling up. So the
   plan can be applied without having shown those losses.
2. **Should an undo to the usual tilts warn of what it loses?** Follow the advice until it's safe to
   climb, and undo. It happens at once, as the ticket asks, and people with no service go from under
   1 to 134. In two minutes, 39 calls were dropped and 40 blocked. The advice still said only that
   it's safe to climb, and the undo can't be undone.
3. **Should a plan say that it's compared with where the motors will stop?** Straight after that
   undo, with the clock paused, slide Beacon Hill SW to 10°. It's still at 1°, and nearly everyone
   has service. The plan says "Loses 0.21 km², 0 people" and "People with no service go from 134 to
   124". Nothing in the plan says that the 134 haven't lost their service yet.
4. **Should every undo be one press?** Apply the first suggestion, slide Beacon Hill SW to 9°, apply
   that and undo. The ticket has the motor turn back at once, but a plan opens and waits for Apply.
   This is README.md's open question. It also comes up on the advised path, in undoing the plan that
   answers the failure.
5. **Is loss in passing still fine to leave out, now that plans are made by hand?** When it's safe
   to climb, plan Raven Crag SE to 6° and Quarry NW to 11°. The plan says that it loses 4 people.
   By the model's figures, about 25 have lost service partway through the turn. That's brief, and
   cost one call on the page.
