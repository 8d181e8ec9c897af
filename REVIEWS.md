# Reviews

## 2027-01-08, of 04ee10f

Two bugs were found. Both were seen in the committed code, with the real server on the tests' simulated
clock. Times are in March 2027, UTC. A job is done on time and as asked, and its report comes in then,
unless it says otherwise. Totals are the forecast for 30 March, as released / delivered / lost / spilled.

*Marshes* is README.md's system, with South losing nothing. *Cut* is this one:

| Channel | From | Travel minutes | Loss % | Capacity | Wetland |
|-|-|-|-|-|-|
| Main | | 1440 | 10 | 2000 | |
| North | Main | 720 | 20 | 500 | |
| Cut | North | 60 | 0 | 400 | Reeds |
| South | Main | 360 | 0 | 600 | Gums |

### Bug 1: doing a job on time and as asked brings back a mistake that was put right
**Input.** On Cut, order 180 for Reeds from 4th 01:00 to 18th 01:00, and 180 more until 5th 01:00.
1. Main is opened to 500 at 2nd 12:00, North to 450 at 3rd 12:00, and Cut to 360 at 4th 00:00.
2. North is lowered to 225 at 4th 12:00, but that's typed as 22. Cut is set to 17 at 5th 00:00, as its job asks.
3. At 5th 01:00, Main's lowering to 250 (due 3rd 12:00) is reported as done at 4th 03:00.
4. Then North's report is put right to 225. Cut's jobs are now 360 at 5th 01:00, 180 at 5th 15:00 and 0 at
   18th 00:00. The long order is 9,780 short. Totals: 5,625,000 / 3,899,820 / 1,539,900 / 185,280.
5. Cut's first job is reported at 5th 01:00, as 360.

**Right answer.** Cut's next job stays at 180, and the shortfall and totals stay as in step 4, since they
supposed that this job would be done just so. NOTES.md says that the jobs go by the right setting, and
that a gate that was set by a mistaken report is raised.

**What it did.** Cut's job at 5th 15:00 became **17**, which is the mistyped report's figure, until the
order ends. The order is 2,914,440 short. Totals: 5,625,000 / 995,160 / 1,539,900 / 3,089,940. Raising Cut
gets 409. In two generated seasons where the slip was a 0, the gate was shut for the rest of its order.

### Bug 2: a gate that was set low can't be raised once late water has been reported above it
**Input.** On Marshes, order 180 for Reeds from 4th 00:00 to 18th 00:00, and 180 more until 5th 00:00.
1. Main is opened to 500 at 2nd 12:00, and North to 450 at 3rd 12:00.
2. North's lowering to 225 is reported at 4th 12:00 as 100, which is what it was set to.
3. At 4th 12:30, Main's lowering to 250 is reported as done at 3rd 15:00, three hours late. North gets
   jobs for 450 at 4th 12:30, and 100 at 4th 15:00. Both are done.
4. The manager raises North: after step 3's report, between North's two jobs, and at 5th 09:00.

**Right answer.** At 5th 09:00 at the latest, 201 with a job for 225. North is at 100 only because it was
set lower than its job asked, the order needs 225, and that water is reaching it. NOTES.md says that a low
gate stands "until its next job … or until a manager raises it". If she raises it just before step 3's
report, she gets that job, and the order is only 3,100 short.

**What it did.** Each raise got 409 `not_low`. North stays at 100 for the remaining 13 days, and the order
is 1,857,000 short. Totals: 5,445,000 / 2,058,000 / 1,059,000 / 2,328,000. If the operator sets the 225
anyway at 4th 15:00, he gets a correcting job to take North back down to 100.

### For the owner to decide
These follow NOTES.md, but could hurt. The first was seen as the bugs were, and the rest in the copy below.
- **A closing that's a minute early can cancel a day's reopening.** On Cut, order 360 for Reeds from 4th
  01:00 to 11:00. North is shut at 3rd 21:55, Main at 4th 01:00, and North is opened again then. Cut is to
  shut at 4th 09:55, and open again at 13:00. Shut at 09:54, it loses that opening, while North goes on
  sending it the water. The spill goes from 83,250 to 602,010, and a raise is refused.
- **A report on the wrong job can't be taken back.** On Marshes, with 360 for Reeds for 14 days, Main's
  closing is reported by mistake a minute after its opening. Putting that right to the 500 that the gate
  still has gives a job to shut it at once. The order is 7,257,240 short, and has to be ordered again.
- **A gate that's one unit low isn't raised by a correction.** With that order, Main is typed as 50, and North
  is set to 44 where 45 was asked. Once Main is put right to 500, North gets no job, and 8,184,960 spills
  unless the manager thinks to raise it.
- **A slip can't be put right once its correcting job is reported.** With that order, Main is typed as 5000
  for 500, and the operator clears the correcting job six hours later. The books keep 1,602,000 as spilled
  for good, since the first report now gets `not_latest`.
- **A half-done closing spills**, as the second open question says. With a ten-hour order, Main is left at
  200 for a day, and 259,200 spills with no job to catch it.

### What else was tried, and held
- The built server: strangers, operators on the manager's routes, another system's ids, repeated keys,
  racing claims and make-ups, a disabled operator, a restart, odd names, and times in the years 0 and 9999.
- About 40,000 generated seasons, on a copy whose only change was a clock that could be set. They mixed
  late, early, low, high and mistyped reports with orders, cancellations, make-ups, raises and claims.
  Half were checked against a separate model of the water, and always agreed. Rules 10, 14 and 17 held.
- On that copy, 100 channels with 5,000 orders and 3,000 late reports, or 1,300 orders and 8,000 reports.
  No report took over 0.4 s, even with one job never reported.
- Not tried: data from an older build, and disk faults.
