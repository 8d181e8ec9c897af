# The planner's words
Each word builds on those above it. README.md has the ones that a user sees, such as order, job and shortfall.

## The usual plan
- The **release clock** tells time by when water left the storage. Minute m at a gate is when the water that
  left in minute m gets there, so the same minute at every gate is about the same water. A job's `due` and an
  adjustment's `at` are by the real clock, and so is `now`. Nearly every other time is by the release clock.
- A gate's **need** is the flow that the orders below it call for, with the losses on top. Its **allowance**
  is that, or less if a gate above was set too low.
- A **step** is a change in a gate's need, as when an order starts or ends. It's known by the minute that it
  was `planned` for, however late or early it's made. Steps never overtake each other.
- A **slot** is an adjustment that the plan still wants: a step, when it's due, and a setting. A **job** is the
  saved row that fills a slot, with an id and perhaps an operator. A replan makes every slot afresh.
- An **adjustment** is the saved report of a job, and never changes. A **mark** is how the plan sees it: the
  step that it made, when, and at what setting. It settles its gate's steps up to that one.
- A **visit** is a mark, or an open job as if it's done when due. So a gate's visits are its past and its
  future in one list.
- The **usual plan** is the slots that follow from the needs and the marks, before late water is shared out.

## When the orders change ahead of an early job
- A **pin** is a saved flow that takes the place of a gate's need for some minutes. Water that was let through
  early is no longer explained by the orders once they change, so pins keep the jobs for it.
- A **revision** is the record of a change to the orders, kept while a claimed job may have been done before
  it. A report is **backdated** if it turns out to be for an earlier **version** of its job. The pins are then
  made again, as if it had come in first.

## Late water
- **Late water** is what passed a gate because that was shut or lowered late. Each gate below has a **share**,
  which is the most that it may take. A **spill** that a manager has raised a gate for is treated the same way.
- A **hold** keeps a gate further open than its usual plan has it, to catch that water. Holds are added after
  the usual plan is made, so they can't move a job that an order depends on.
- A **detour** is a job's record of how a hold made it stray from the usual plan, such as the slots that it
  skipped. It lets the usual plan count the report as if there had been no hold. An **extra** job is only for
  late water, and an **opening** is a job that opens a gate for it.
- An **overrun** is a late closing or lowering whose water an order below needs. The usual plan would make the
  gates below wait for that water to pass, and in an overrun it doesn't.

## Low gates
- An adjustment is **low** if its setting is less than its job asked. A gate has an **unmet step** if the usual
  plan counts it as left with less than its last step asked, even if it has been opened for late water since.
  Either gives the gate a **job to redo**.
- A **raise** is a step that's added to one gate's plan, so that it's set again. A manager may ask for it, or it
  may be a **follower** of a raise or a correction above. It may also be a **put-back**, since the job that
  lowers a gate after late water takes it to the setting that it should have had.
- A **correction** puts a mistyped report right. A **correcting job** is something else: it lowers a gate that
  was set too high.
