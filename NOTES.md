# Notes

## Open questions about the spec
- **Does turning down one opening also turn down the next late job's water?** No. If two late jobs had been
  reported before an opening is turned down or put right, the second one's water may still get an opening of
  its own. Rule 21 is taken to be about the first. Whether it does can depend on how the report was first typed.
- **Should putting an opening right withdraw the job to put its gate back, in hours whose jobs stay as they are
  because the orders changed ahead of an early job?** It doesn't, just as turning it down doesn't. That job
  can't be told from a manager's raise by then, and hers has to stay.

## What must always hold
1. Every unit that was released is delivered, lost, spilled or still traveling.
2. An order that would overfill a channel is refused with that channel's name, and no job asks for
   more than its channel can carry.
3. An adjustment that has been made is never altered or forgotten. A setting that's put right is kept
   beside it.
4. If every job is done on time and as asked, each wetland gets exactly what was ordered.
5. When a job is done late, the jobs below it wait for the water, and I'm told the shortfall.
6. No gate is left open without a job to close it.
7. A job has one operator at a time, only they can report it, and replanning never takes it away.
8. If one gate's jobs are done late or early at the settings asked for, and the jobs below it are then
   done as asked, none of the water that passed that gate is spilled.
9. A job below isn't moved for water that never comes.
10. While gates are set as their claimed jobs asked at the time, an order or a cancellation doesn't change
    where the water that has already left the storage goes, whether the report comes in before it or after.
11. If one gate is shut or lowered late, and every other job is done on time and as asked, nothing is
    spilled below it from the minute that the report comes in.
12. Opening a gate again takes no water from any order.
13. A disabled manager can do nothing, even after a restart, and her adjustments stay on record.
14. If every job from then on is done when due and as asked, a make-up is met in full, and no other
    order gets less for it.
15. The same shortfall is never ordered twice, even by two requests at once.
16. If one lowering is late, but holds up no job at its own gate, and all else is done on time and as
    asked, no order below it is short.
17. A report that's put right in the minute that it came in, with nothing else done in between, leaves
    the same jobs (ids aside), shortfalls and totals as if it had been typed right.
18. Reporting a job in the minute that it's due, as done then and as asked, makes no order's shortfall
    larger than it was just before.
19. If a low setting has left a gate open too little for its orders, and the water that they need is
    spilling there, a manager can raise it, unless it has a job due by next minute.
20. Putting right a gate's latest report, to any setting that's allowed, never gets a server error.
21. Putting an opening for late water right to less than it asked doesn't send anyone to make that opening
    again, unless a manager raises the gate or more late water is reported.

## Other rules
**People and systems**
- One water authority uses it. Its managers come from the settings and add the operators, and
  everyone who is signed in sees everything.
- Starting the service disables nobody and enables nobody.
- Each new manager's `role`, in the reply to a login, is one above the last. Those that an older build
  added all have 1, so they can't disable each other, but a new one can disable each.
- A system can't be edited, since its past is worked out from its channels. Describe a new one.

**Orders**
- An order's times are whole minutes, and its `end` isn't included. An order or a cancellation
  affects the water that leaves the storage from the next minute on.
- Orders that overlap at a wetland add up, and the one that was placed first gets the water first.
- Water that comes outside an order's hours, or over its flow, is delivered to the wetland but doesn't
  count toward the order.
- If an order would overfill several channels, the refusal names the last that was described.
- A canceled order shows its shortened hours. It still counts toward the system's limits.

**Make-ups**
- A make-up is one unbroken run of what's outstanding, rounded up to whole minutes. It starts in the first
  minute that isn't too soon and from which all of it fits, but never before the end of its order or of
  that order's other make-ups that aren't canceled.
- Each gate that would stand too low for it gets a job to raise it when that water arrives.
- It never grows or shrinks by itself. If it falls short or is canceled, what it misses is outstanding on
  the first order again.
- `by` may have seconds. If the `earliest_end` is after the year 9999, it's null.
- The refusals come in this order: `nothing_outstanding`, `over_capacity`, `too_late`, `too_many_orders`.
- Canceling an order cancels its make-ups that still have water to leave. If only they have, the order
  keeps its hours and shows as canceled.

**Jobs**
- Jobs move when something is reported, and not as time passes. A forecast supposes that each open
  job is done when it's due, or now if it's overdue.
- Lost time isn't made up unasked. An order is for certain hours, so a late opening moves the openings below
  it but not the closing, and the missed water is reported as a shortfall.
- The jobs below a gate follow the water that really gets through it, whichever order it was released
  for. After an early opening or raising, they move up to when the extra water first reaches them.
  After a late closing or lowering, they move back to when the last of it has, unless an order needs that
  water. A gate that gets none of the extra water keeps its jobs where they are.
- To tell what gets through, the other gates are taken as they've been reported, and their open jobs
  as done when due. Water that a gate takes from its neighbor is that neighbor's shortfall.
- An early closing or lowering moves the ones below it up too.
- A job that's reported with the setting that the gate already had, and then put right by its
  correcting job, moves the jobs below just as one late report would. After any other setting that's
  too high, they go by the first report, and the excess may be spilled. So no gate is opened again for what a
  half-done closing lets through.
- A gate's jobs keep their order, so a late one also holds up any that fell due there in the meantime,
  even for another order. Those that end up due in the same minute become one.
- A job that's no longer needed is withdrawn, and gets 404. If it's claimed, it stays with a revised
  setting until it's reported or released.
- A gate that was set too low stands until its next job, since it may not open any further, or until a
  manager raises it. One that was set too high gets a correcting job at once.
- A job to raise a gate is due next minute, for the setting that the gate would have then if it had been
  set as asked. The gates below follow the extra water. If it's reported low too, that stands.
- If claimed jobs have run together, and one takes the gate higher than another left it, the gates below
  follow the extra water as they do after a raise.
- A gate that's short because of another's low setting can be raised for water that's spilling at it, such as
  a neighbor's unused share. It takes that as it would late water, up to what its orders need, until they
  need less. It gives the water back if the neighbor is raised.
- A gate that was opened too little for late water, or turned it down, can be raised for that too. Its job
  may be for a higher setting than the water needs, if that takes no more.
- A raise doesn't open a gate below that was shut or lowered early. If an order has already given that gate a
  job to open again, one for another branch doesn't bring it forward while the raise is still to be made.
  That holds even if its water is then released and spills. At any other time, an order within those hours
  opens the gate again.
- If the orders have changed ahead of an early job, a gate that's raised in between goes no higher than
  the orders that stand now need.
- After a low setting, the settings below are lowered to match. Branches that were already running
  keep their water first. If a gate is changed to too high a setting and then corrected to too low a
  one, the jobs below stay as they were, for the water that has passed.
- Late water aside, a gate that was shut early stays shut, unless an order then starts or is canceled
  within the hours that it cut off. The orders that still stand are released again from that time.
- If an order starts or is canceled before the time that an early job was planned for, the jobs for the
  water in between stay as they are, and their `planned` becomes their `due`. After that every gate
  goes by the orders. So one that was opened early may be shut until its own order starts, and one
  that stood too low gets a job to raise it.
- Canceling an order that a gate was opened early for has that gate shut from the next minute.
- The manager can do an operator's work. A disabled operator's claims stay until she releases them.

**Late water**
- Late water goes to an order first. A late closing or lowering doesn't hold up an opening or a raising
  below it whose water is there. The gates that take the late water go down on time to what the orders
  leave over, and the rest of the way when it has passed. A report that an older build took stays as it
  was planned then.
- If the orders need more than the late water, those that were running keep theirs, and a new one is opened
  for the rest until its own water comes. If its gate was opened before the report came in, it stays so.
- A late raising still holds up the openings below it, even where the water changes branch just then.
- When a late closing or lowering is reported, each gate below that has already been shut or lowered
  gets a job to open it again, and one to put it back when the last of the late water has reached it.
- The opening is due in the minute that the report comes in, or when the water first reaches that gate,
  if that's later. Water that has all passed by then gets no job. Nor does a report that an older build
  took.
- A gate is opened only for water that would otherwise spill, and no higher than it stood before the
  step that was late. If several could take it, they're served in the order that they're listed.
- A gate stays open through a gap or a dip in that water, unless it would take a neighbor's or an order
  has taken part of it. Then it gets more jobs.
- The job that puts a low gate back asks for the setting that the gate would have then if it had been set
  as asked, and the gates below follow. If it's reported low too, or the opening is turned down, the low
  setting stands until a manager raises it. But in hours whose jobs stay as they are because the orders changed
  ahead of an early job, turning the opening down doesn't withdraw that job.
- A job to open a gate again or put it back has the `planned` of the job before it. At a gate that's to be
  raised, or put back from a low setting, it has that job's instead.
- An opening that's reported with the setting that the gate already has isn't asked for again, unless a
  manager raises it. One that's reported low stands, and the gates below follow. A later report of more
  late water is new.
- A gate that's shut or lowered ahead of its job after the report has come in stays so. That goes by
  when it was shut, so one that was shut before then is opened again even if it's reported afterward.
- After a late, low setting above, a correcting job is due at once, but goes no lower than that gate's
  share of the water that passed before the low setting. A second job takes it lower when the last of
  that has passed, and the gates below follow. If none of it is coming, the first job goes all the way.
  It keeps that share for its running orders, even if a neighbor has been opened for a newer one.
- The gates below a correcting job are corrected at once to their own shares. So what that gate took from a
  neighbor in the meantime spills at its channel's end.

**Reports**
- A gate's jobs are reported in order. To clear one that was never done, report it with the setting
  that the gate already had. If that leaves the gate too far open, it gets a correcting job.
- A claimed job that was done at the setting that it asked for at that time was done as asked, even if an
  order or a cancellation has since changed it. If the work and the change fall in one minute, either setting
  counts. Any other setting, or a change that an older build made, goes by the job as it stands.
- Such a report doesn't wait for jobs that were added ahead of its own after the work, since refusing it would
  spill its water. It gets `adjusted_since` if one of those has been done since. The list of adjustments shows
  its job as it stood when it was reported.
- A report's reply shows only the orders below its gate. A neighbor's shortfall is in its own order.
- A report's time is rounded down to the minute. It can't be in the future, before that gate's last
  adjustment, or before the system was described.
- A setting over the channel's capacity is recorded. At the first gate, the excess counts as released
  and spilled.

**Putting a setting right**
- Only a gate's latest adjustment can be put right, by its operator or a manager, and never its time. The
  refusals come in this order: 400, 404, 403, `not_latest`.
- The list of adjustments shows the `setting` as it was typed, and the one that counts as `corrected_to`.
- The jobs, the shortfalls and the totals go by the right setting, as from the time that the gate was set.
  A make-up that has been ordered stays as it is.
- A gate below that has been set since, no lower than its job asked, and is now too low gets a job to raise
  it, due next minute. The gates below it follow the extra water. It gets none if its next job is due by then.
- A gate below that was set lower than its job asked stands, until a manager raises it. If its own report
  is then put right to no lower than that job, it gets the job to raise it.
- Each correction gives those jobs afresh, except that a claimed one keeps its time.
- Each gate's share of late water goes by the right setting too. Whether a late job holds up the gates
  below it stays as it was decided when its report came in, unless rule 17 applies. A report that an
  older build took is always put right as if its minute had passed.
- If the orders have changed ahead of an early job since the report, the water that the gate really let
  through is shared out among the orders that its job was for. The branches may get other parts of it
  than if it had been typed right.
- An opening for late water that's put right to less than it asked counts as turned down, or as reported low,
  however much later that is. The gates below follow. That goes for an opening for a spill too.
- Unless a manager asked for it at that gate, a job to raise it that was added since such an opening's report is
  withdrawn. One that an older build added after a correction counts as hers.
- A manager's job to raise the gate keeps its time while the gate is lower than its opening or its last step
  asked. It's withdrawn if the gate turns out not to be low.
