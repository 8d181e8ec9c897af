# Reviews

## 2027-01-08, of 04ee10f

Two bugs were found. Both were seen in the committed code, with the real server on the tests' simulated
clock. Times are in March 2027, UTC. A job is done on time and as asked, and its report comes in then,
unless it says otherwise. Totals are the forecast for 30 March, as released / delivered / lost / spilled.

*Marshes* is README.md's system, with South losing nothing. *Cut* is this one:

| Channel | From | Travel minutes | Loss % | Capacity | Wetland |
|-|-|-|-|-|-|
| Main | | 1440 | 10 | 2000 | |
| North | Main | 720 | 20 | 500 | |
| Cut | North | 60 | 0 | 400 | Reeds |
| South | Main | 360 | 0 | 600 | Gums |

### Bug 1: doing a job on time and as asked brings back a mistake that was put right
**Input.** On Cut, order 180 for Reeds from 4th 01:00 to 18th 01:00, and 180 more until 5th 01:00.
1. Main is opened to 500 at 2nd 12:00, North to 450 at 3rd 12:00, and Cut to 360 at 4th 00:00.
2. North is lowered to 225 at 4th 12:00, but that's typed as 22. Cut is set to 17 at 5th 00:00, as its job asks.
3. At 5th 01:00, Main's lowering to 250 (due 3rd 12:00) is reported as done at 4th 03:00.
4. Then North's report is put right to 225. Cut's jobs are now 360 at 5th 01:00, 180 at 5th 15:00 and 0 at
   18th 00:00. The long order is 9,780 short. Totals: 5,625,000 / 3,899,820 / 1,539,900 / 185,280.
5. Cut's first job is reported at 5th 01:00, as 360.

**Right answer.** Cut's next job stays at 180, and the shortfall and totals stay as in step 4, since they
supposed that this job would be done just so. NOTES.md says that the jobs go by the right setting, and
that a gate that was set by a mistaken report is raised.

**What it did.** Cut's job at 5th 15:00 became **17**, which is the mistyped report's figure, until the
order ends. The order is 2,914,440 short. Totals: 5,625,000 / 995,160 / 1,539,900 / 3,089,940. Raising Cut
gets 409. In two generated seasons where the slip was a 0, the gate was shut for the rest of its order.

### Bug 2: a gate that was set low can't be raised once late water has been reported above it
**Input.** On Marshes, order 180 for Reeds from 4th 00:00 to 18th 00:00, and 180 more until 5th 00:00.
1. Main is opened to 500 at 2nd 12:00, and North to 450 at 3rd 12:00.
2. North's lowering to 225 is reported at 4th 12:00 as 100, which is what it was set to.
3. At 4th 12:30, Main's lowering to 250 is reported as done at 3rd 15:00, three hours late. North gets
   jobs for 450 at 4th 12:30, and 100 at 4th 15:00. Both are done.
4. The manager raises North: after step 3's report, between North's two jobs, and at 5th 09:00.

**Right answer.** At 5th 09:00 at the latest, 201 with a job for 225. North is at 100 only because it was
set lower than its job asked, the order needs 225, and that water is reaching it. NOTES.md says that a low
gate stands "until its next job … or until a manager raises it". If she raises it just before step 3's
report, she gets that job, and the order is only 3,100 short.

**What it did.** Each raise got 409 `not_low`. North stays at 100 for the remaining 13 days, and the order
is 1,857,000 short. Totals: 5,445,000 / 2,058,000 / 1,059,000 / 2,328,000. If the operator sets the 225
anyway at 4th 15:00, he gets a correcting job to take North back down to 100.

### For the owner to decide
These follow NOTES.md, but could hurt. The first was seen as the bugs were, and the rest in the copy below.
- **A closing that's a minute early can cancel a day's reopening.** On Cut, order 360 for Reeds from 4th
  01:00 to 11:00. North is shut at 3rd 21:55, Main at 4th 01:00, and North is opened again then. Cut is to
  shut at 4th 09:55, and open again at 13:00. Shut at 09:54, it loses that opening, while North goes on
  sending it the water. The spill goes from 83,250 to 602,010, and a raise is refused.
- **A report on the wrong job can't be taken back.** On Marshes, with 360 for Reeds for 14 days, Main's
  closing is reported by mistake a minute after its opening. Putting that right to the 500 that the gate
  still has gives a job to shut it at once. The order is 7,257,240 short, and has to be ordered again.
- **A gate that's one unit low isn't raised by a correction.** With that order, Main is typed as 50, and North
  is set to 44 where 45 was asked. Once Main is put right to 500, North gets no job, and 8,184,960 spills
  unless the manager thinks to raise it.
- **A slip can't be put right once its correcting job is reported.** With that order, Main is typed as 5000
  for 500, and the operator clears the correcting job six hours later. The books keep 1,602,000 as spilled
  for good, since the first report now gets `not_latest`.
- **A half-done closing spills**, as the second open question says. With a ten-hour order, Main is left at
  200 for a day, and 259,200 spills with no job to catch it.

### What else was tried, and held
- The built server: strangers, operators on the manager's routes, another system's ids, repeated keys,
  racing claims and make-ups, a disabled operator, a restart, odd names, and times in the years 0 and 9999.
- About 40,000 generated seasons, on a copy whose only change was a clock that could be set. They mixed
  late, early, low, high and mistyped reports with orders, cancellations, make-ups, raises and claims.
  Half were checked against a separate model of the water, and always agreed. Rules 10, 14 and 17 held.
- On that copy, 100 channels with 5,000 orders and 3,000 late reports, or 1,300 orders and 8,000 reports.
  No report took over 0.4 s, even with one job never reported.
- Not tried: data from an older build, and disk faults.

## 2027-01-08, a second review, of 1d39d66

Two more bugs were found, both after a claimed job has been revised. Both were seen in the committed code,
with the real server on the tests' simulated clock. Times, totals and systems are as in the review above.

### Bug 3: after two claimed jobs run together, the gate below stays low and can't be raised
**Input.** On Cut, order 180 for Reeds from 4th 01:00, and 180 more from 4th 02:00, both until 18th 01:00.
1. Olly claims North's opening to 225, and Pat claims its raising to 450.
2. Main's jobs for 250 and 500 are both done at 2nd 14:00. Both of North's are now for 450 at 3rd 14:00.
3. Olly sets North at 3rd 14:00 to 225, which is what his job said when he claimed it.
4. Cut is set to 180 at 4th 02:00, as its job now asks.
5. Pat does her job late, and sets North to 450 at 4th 08:00.

**Right answer.** Cut gets a job for 360 at 4th 20:00, since NOTES.md says that the jobs below a gate follow
the water that really gets through it. The second order is 205,200 short. Totals: 10,020,000 / 7,020,000 /
2,757,000 / 243,000. The program gives just that for the same settings at the same times, if Pat releases
her job and does a manager's raise of North instead.

**What it did.** Cut has only its closing, and stays at 180 for 13 days while 360 reaches it. The second order
is 3,618,000 short. Totals: 10,020,000 / 3,607,200 / 2,757,000 / 3,655,800. Raising Cut or North got 409
`not_low` at 4th 08:01, 4th 19:59 and 5th 09:00. Unlike bugs 1 and 2, this takes no late closing or lowering.

### Bug 4: a cancellation spills water that has already left, if an early opening's report comes in after it
**Input.** On Marshes, order 360 for Reeds from 4th 00:00 to 18th 00:00.
1. Olly claims Main's opening, due 2nd 12:00. He opens it early, at 2nd 06:00, to the 500 that it asks for.
2. At 2nd 11:00 the manager cancels the order.
3. In that same minute, Olly's report of 500 at 2nd 06:00 comes in. He shuts Main at 2nd 11:01.

**Right answer.** North gets jobs for 450 at 3rd 06:00, and 0 at 3rd 11:01. Totals: 150,500 / 108,360 /
42,140 / 0. By rule 10, while gates are set as asked, a cancellation doesn't change where the water that has
left goes. Main was set as its job asked at the time, and the job only became 0 five hours later. The program
gives this answer if the report comes in just before the cancellation.

**What it did.** North gets no job, so all that reaches it spills. Totals: 150,500 / 0 / 15,050 / 135,450.

### For the owner to decide
These follow NOTES.md, but could hurt. They were seen on Marshes, in a copy whose only change was a clock
that could be set. *Reeds' order* is bug 4's, and *Gums' order* is 270 from 3rd 18:00 to 17th 18:00.
- **An order that's placed just before an early job's report can get no water.** With Reeds' order, Main is
  opened to 500 at 2nd 11:55. Gums' order is placed at 11:56, and the report comes in at 11:58. Main now counts
  as low, so South loses its jobs, and Gums misses all 5,443,200 unless the manager thinks to raise Main.
- **A running order can lose its water to a new one.** With Gums' order, and 360 for Reeds from 5th 00:00 to
  18th 00:00, Main's raising to 800 is set to 801, and its correcting job to 500 in the same minute. North is
  still opened to 450, and Gums is 5,054,400 short. Without the 801, Gums isn't short at all.
- **Canceling one order can leave another far shorter.** With Reeds' order, and 270 for Gums from 4th 18:00
  to 5th 18:00, Main is opened to 250. Canceling Gums withdraws the job that would have raised Main. Reeds'
  shortfall goes from 259,200 to 3,628,800, and the reply doesn't show it.
- **Canceling one order opens a gate that was shut early.** With both orders, Main is shut at 5th 00:00, as it
  might be for a breach. Canceling Gums at 7th 00:00 sends someone to open it to 500 next minute, for Reeds.
- **A mistyped date can't be put right.** With Reeds' order, Main's closing at 16th 12:00 is typed as 6th 12:00.
  The books lose 7,200,000 of released water for good, and North is to be shut at once, a day too soon.
- **A real adjustment can be impossible to record.** With Reeds' order, Main is opened at 2nd 08:00. Before that's
  reported, a new order adds a job there at 10:00, which is done. The first report then gets `adjusted_since`.

### What else was tried, and held
- Older data: builds of e328510, a38b62e, ad86d9a and eebe4c2 each worked 60 systems, with late, early, low
  and high reports, and were killed. The committed build showed the same jobs, adjustments and totals, and
  no first replan made them worse. It then took reports, corrections, raises and make-ups on them.
- The built server's disk: a full one gave 507, and every order that got 201 was kept. With each file cut
  short, altered or removed, it either had every order or refused to start. It opened its folder through a
  link, and refused to share it with a second server.
- Paging the jobs, odd loss percentages, and a new manager with an operator's name.
- Over 40,000 generated seasons on the copy, with reports that come in long after the work, jobs a minute or
  a unit out, and several claims at one gate. None caused a server error. They found bug 3, and bug 2 again.
- On the copy, 4,990 overlapping orders on a chain of 5 gates, and on 99 branches, with jobs up to 30 days
  late. No report or correction took over 0.5 s.
