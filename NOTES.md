# Notes
There are no open questions about the spec.

## What must always hold
1. Every unit that was released is delivered, lost, spilled or still traveling.
2. An order that would overfill a channel is refused with that channel's name, and no job asks for
   more than its channel can carry.
3. An adjustment that has been made is never altered or forgotten. A setting that's put right is kept
   beside it.
4. If every job is done on time and as asked, each wetland gets exactly what was ordered.
5. When a job is done late, the jobs below it wait for the water, and the manager is told the shortfall.
6. No gate is left open without a job to close it.
7. A job has one operator at a time, only they can report it, and replanning never takes it away.
8. If one gate's jobs are done late or early at the settings asked for, and the jobs below it are then
   done as asked, none of the water that passed that gate is spilled.
9. A job below isn't moved for water that never comes.
10. While gates are set as their claimed jobs asked at the time, an order or a cancellation doesn't change
    where the water that has already left the storage goes, whether the report comes in before it or after.
    README.md gives this rule's limits.
11. If one gate is shut or lowered late, and every other job is done on time and as asked, nothing is
    spilled below it from the minute that the report comes in.
12. Opening a gate again takes no water from any order.
13. A disabled manager can do nothing, even after a restart, and her adjustments stay on record.
14. If every job from then on is done when due and as asked, a make-up is met in full, and no other
    order gets less for it.
15. The same shortfall is never ordered twice, even by two requests at once.
16. If one lowering is late, but holds up no job at its own gate, and all else is done on time and as
    asked, no order below it is short.
17. A report that's put right in the minute that it came in, with nothing else done in between, leaves
    the same jobs (ids aside), shortfalls and totals as if it had been typed right.
18. Reporting a job in the minute that it's due, as done then and as asked, makes no order's shortfall
    larger than it was just before.
19. If a low setting has left a gate open too little for its orders, and the water that they need is
    spilling there, a manager can raise it, unless it has a job due by next minute.
20. Putting right a gate's latest report, to any setting that's allowed, never gets a server error.
21. Putting an opening for late water right to less than it asked doesn't send anyone to make that opening
    again, unless a manager raises the gate or more late water is reported. If two late jobs were both
    reported before the opening was turned down or put right, this is about the first one's water. The
    second one's may still get an opening of its own, which can depend on how the report was first typed.

## Other rules
**People and systems**
- One water authority uses it. Everyone who is signed in sees everything, and a manager can do an
  operator's work.
- In the reply to a login, an operator's `role` is 0, the first manager's is 1, and each later manager's is
  one above the last. Starting the service never disables or enables anyone.
- A disabled operator's claims stay until a manager releases them.
- A system can't be edited, since its past is worked out from its channels. Describe a new one.

**Orders**
- An order's times are whole minutes, and its `end` isn't included. An order or a cancellation
  affects the water that leaves the storage from the next minute on.
- Orders that overlap at a wetland add up, and the one that was placed first gets the water first.
- Water that comes outside an order's hours, or over its flow, is delivered to the wetland but doesn't
  count toward the order.
- If an order would overfill several channels, the refusal names the last that was described.
- A canceled order shows its shortened hours, and still counts toward the system's limits. If only its
  make-ups had water left to leave, it keeps its hours. A make-up whose water has all left isn't canceled.

**Make-ups**
- A make-up is one unbroken run of what's outstanding, rounded up to whole minutes. It starts in the first
  minute that isn't too soon and from which all of it fits, but never before the end of its order or of
  that order's other make-ups that aren't canceled.
- Each gate that would stand too low for it gets a job to raise it when that water arrives.
- It never grows or shrinks by itself, even if a report is put right. If it falls short or is canceled,
  what it misses is outstanding on the first order again.
- `by` may have seconds. If the `earliest_end` is after the year 9999, it's null.
- The refusals come in this order: `nothing_outstanding`, `over_capacity`, `too_late`, `too_many_orders`.

**Late and early jobs**
- Jobs move when something is reported, and not as time passes. A forecast supposes that each open
  job is done when it's due, or now if it's overdue.
- Lost time isn't made up unasked. An order is for certain hours, so a late opening or raising holds up the
  openings below it, even where the water changes branch just then, but not the closings.
- Otherwise the jobs below a gate follow the water that really gets through it, whichever order it was
  released for. After an early opening or raising, they move up to when the extra water first reaches them,
  and an early closing or lowering moves them up too. After a late closing or lowering, they move back to
  when the last of the extra water has, unless an order needs it. A gate that gets none keeps its jobs.
- To tell what gets through, the other gates are taken as they've been reported, and their open jobs
  as done when due. Water that a gate takes from its neighbor is that neighbor's shortfall.
- A gate's jobs keep their order, so a late one also holds up any that fell due there in the meantime,
  even for another order. Those that end up due in the same minute become one.
- A job that's no longer needed is withdrawn, and gets 404. If it's claimed, it stays with a revised
  setting until it's reported or released.
- Late water aside, a gate that was shut or lowered early stays so, even if a gate above it is raised. But if
  an order starts or is canceled within the hours that it cut off, the orders that still stand are released
  again from that time. The exception is a gate that already has a job to open again, below a raise that's
  still to be made. An order for another branch doesn't bring that job forward, even if its water then spills.
- If an order starts or is canceled before the time that an early job was planned for, the hours in between
  are *pinned*: the jobs for that water stay as they are, and their `planned` becomes their `due`. After
  that every gate goes by the orders. So one that was opened early may be shut until its own order starts,
  and one that stood too low gets a job to raise it.
- Canceling an order that a gate was opened early for has that gate shut from the next minute.

**Settings that are too high or too low**
- A gate that was set too high gets a correcting job at once, and the gates below it are corrected at once
  to their own shares. So what it took from a neighbor in the meantime spills at its channel's end.
- A job that's reported with the setting that the gate already had, and then done by its correcting job,
  moves the jobs below just as one late report would. After any other setting that's too high, they go by
  the first report, even if the gate is then corrected to too low a setting, and the excess may be spilled.
  So no gate is opened again for what a half-done closing lets through.
- A gate that was set too low stands until its next job, since it may not open any further, or until a
  manager raises it. That goes for a job to raise a gate, open it again or put it back too. The settings
  below are lowered to match, and branches that were already running keep their water first.
- After a late, low setting above, a correcting job goes no lower than that gate's share of the water that
  passed before the low setting. A second job takes it lower when the last of that has passed, and the
  gates below follow. If none of it is coming, the first job goes all the way. The gate keeps that share for
  its running orders, even if a neighbor has been opened for a newer one.

**Raising a gate**
- A job to raise a gate asks for the setting that the gate would have then if it had been set as asked, but
  in pinned hours for no more than the orders that stand now need. The gates below follow the extra water.
  They do so too if claimed jobs have run together, and one takes the gate higher than another left it.
- A gate can also be raised for late water that it was opened too little for, or turned down. So can one that
  another's low setting left short, for water that's spilling at it, such as a neighbor's unused share. It
  takes that as it would late water, up to what its orders need, until they need less or the neighbor is
  raised. A job for late water may be for a higher setting than the water needs, if that takes no more.

**Late water**
- A late closing or lowering doesn't hold up an opening or a raising below it whose water is there. If the
  orders need more than the late water, those that were running keep theirs, and a new one is opened for the
  rest until its own water comes. If its gate was opened before the report came in, it stays so.
- A gate that has already been shut or lowered is opened again in the minute that the report comes in, or when
  the water first reaches it, if that's later. It's put back when the last of the water has reached it. Water
  that has all passed by then gets no job.
- A gate is opened no higher than it stood before the step that was late. If several could take the water,
  they're served in the order that they're listed.
- A gate stays open through a gap or a dip in that water, unless it would take a neighbor's or an order
  has taken part of it. Then it gets more jobs.
- A gate that's shut or lowered ahead of its job after the report has come in stays so. That goes by
  when it was shut, so one that was shut before then is opened again even if it's reported afterward.
- A job to open a gate again or put it back has the `planned` of the job before it. At a gate that's to be
  raised, or put back from a low setting, it has that job's instead.
- An opening for late water or a spill that's turned down, or reported low, stands, and the gates below
  follow. So does one that's put right to that, however much later. It isn't asked for again unless a manager
  raises the gate, but a later report of more late water is new.
- Putting a low gate back counts as raising it. If its opening is turned down, or put right to that, the job
  to put it back is withdrawn. But in pinned hours it stays, since it can't be told from a manager's raise
  by then.

**Reports**
- A gate's jobs are reported in order. To clear one that was never done, report it with the setting
  that the gate already had.
- If a claimed job is done in the minute that the orders change it, either setting counts as asked. A setting
  that it didn't ask for at the time of the work goes by the job as it stands.
- A report of a job that was done as it asked at the time doesn't wait for jobs that were added ahead of it
  after the work, since refusing it would spill its water. It gets `adjusted_since` if one of those has been
  done since. The list of adjustments shows its job as it stood when it was reported.
- A report's reply shows only the orders below its gate. A neighbor's shortfall is in its own order.
- A report's time is rounded down to the minute. It can't be in the future, before that gate's last
  adjustment, or before the system was described.
- A setting over the channel's capacity is recorded. At the first gate, the excess counts as released
  and spilled.

**Putting a setting right**
- A report's time can't be put right. The refusals come in this order: 400, 404, 403, `not_latest`.
- A gate below that has been set since, no lower than its job asked, and is now too low gets a job to raise
  it, unless its next job is due by next minute. One that was set lower than its job asked gets it only once
  its own report is put right to no lower than that job. Each correction gives those jobs afresh, except
  that a claimed one keeps its time.
- A manager's job to raise the corrected gate keeps its time while the gate is lower than its opening or its
  last step asked, and is otherwise withdrawn. If an opening is put right to less than it asked, any other
  job to raise that gate that was added since its report is withdrawn.
- Each gate's share of late water goes by the right setting. Whether a late job holds up the gates below it
  stays as it was decided when its report came in, unless rule 17 applies.
- If hours have been pinned since the report, the water that the gate really let through is shared out among
  the orders that its job was for. The branches may get other parts of it than if it had been typed right.

**Data from an older build**
- What was saved before one of these rules came in isn't worked out again by it. So an old late report stays
  as it was planned, with no gate opened again, and any old report is put right as if its minute had passed.
  A job that an old change of orders revised goes by how it stands, and an old raise that followed a
  correction counts as a manager's. The managers from before roles rose all have 1, so they can't disable
  each other, but a new one can disable each.
