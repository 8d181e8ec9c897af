# Wetland Watering Gate Jobs

An HTTP service that turns wetland water orders into timed gate adjustments for field operators. A
manager describes a branching channel system, and orders a flow at a wetland for certain hours. The
service works backward to the jobs at each gate. Operators claim those, and report the time and the
setting that they really used. The service then moves the jobs downstream, and says what each order
will get and how far short that is. The manager can send someone back to a gate that was set too low,
and make up the water that an order has missed. A mistyped setting can be put right afterward.

## Running it

    stet build
    MANAGER_NAME=meg MANAGER_PASSWORD='a long password' tmp/main

It listens on 127.0.0.1:8080 (`HOST` and `PORT`), and keeps its data in data/ (`DATA`). Behind a
proxy, list its names in `HOSTS`. A manager is added the first time that her name is seen. To replace
one, start it with a new name, and have the new manager disable the old.

This takes five minutes in another shell, with curl, Python and GNU date. It orders ten hours of
water for a wetland that's 36 hours downstream, and opens the first gate about three minutes late.

```sh
api() { path=$1; shift; curl -s "127.0.0.1:8080$path" -H "Authorization: Bearer $token" "$@"; }
get() { python3 -c "import json, sys; print(json.load(sys.stdin)$1)"; }
at() { date -u -d "$1" +%FT%H:%M:00Z; }

token=$(curl -s 127.0.0.1:8080/login --json '{"name": "meg", "password": "a long password"}' | get '["token"]')
system=/systems/$(api /systems --json '{"name": "Marshes", "channels": [
  {"name": "Main", "travel_minutes": 1440, "loss_percent": 10, "capacity": 1000},
  {"name": "North", "from": "Main", "travel_minutes": 720, "loss_percent": 20, "capacity": 450, "wetland": "Reeds"},
  {"name": "South", "from": "Main", "travel_minutes": 360, "loss_percent": 2.5, "capacity": 600, "wetland": "Gums"}
]}' | get '["id"]')

order='{"wetland": "Reeds", "flow": 360, "start": "'$(at '36 hours 2 minutes')'", "end": "'$(at '46 hours 2 minutes')'"}'
api $system/orders --json "$order"  # 216000 units are expected.
api $system/orders --json "$order"  # A second is refused, since North can't carry both.
api $system/jobs                    # Main opens to 500, and North to 450 a day later.

job=$system/jobs/$(api $system/jobs | get '["items"][0]["id"]')
api $job/claim -X POST
sleep 300
api $job/report --json '{"at": "'$(at now)'", "setting": 500}'  # It's 360 short for each late minute.
api $system/jobs                                                # North now opens that much later.
api "$system/water?at=$(at '30 hours')"
```

## How water moves
- Flows, capacities and gate settings are in whole units a minute. The unit is yours to choose, such
  as a litre. Times are RFC 3339 with any offset, and come back in UTC.
- The first channel leaves the storage, and each other comes `from` the end of an earlier one. Each
  has a gate at its top, with the same name, and either feeds other channels or ends at a `wetland`.
- A channel loses `loss_percent` of each minute's inflow, rounded up and counted at its end.
- A gate takes up to its setting and its channel's capacity. Gates at one junction are served in the
  order that they're listed, and what none of them takes is spilled.
- If a gate is shut or lowered late, the jobs below it wait for the extra water. Gates that were shut
  before the report came in get jobs to open them again for what would spill, and to put them back. To
  turn that water down, report the opening with the setting that the gate already has.
- Late water goes to an order first. The gates that take it go down on time to what the orders leave
  over, and the rest of the way when it has passed.
- A gate that was set low, and is then opened for late water, is put back to the setting that it should have had.
- A claimed job that was done as it asked at the time was done as asked, even if an order or a cancellation
  changes it before the report comes in.
- A setting that's put right counts from when the gate was set. A gate below that was set by the mistaken
  report gets a job to raise it next minute, or a correcting job if it's too high.
- An opening for late water that's put right to less than it asked counts as turned down, or as reported low.

## Routes
Everything but `POST /login` and `GET /healthz` needs `Authorization: Bearer TOKEN`. Only a manager
may use the routes marked *. S stands for `/systems/:id`.

| Route | What it takes | What it does |
|-|-|-|
| `POST /login`, `POST /logout` | `name`, `password` to log in | Starts a session and gives its `token`, or ends it |
| `POST /password` | `password`, `new_password` | Changes your password, and gives a new `token` |
| `POST /people` * | `name`, `password` | Adds an operator |
| `GET /people`, `POST /people/:id/disable` * | | Lists everyone, or shuts out an operator or an earlier manager. Any other manager is 403 `outranked` |
| `POST /systems` * | `name`, `channels` | Describes a channel system |
| `GET /systems`, `GET S` | | Lists the systems, or shows one |
| `POST S/orders` * | `wetland`, `flow`, `start`, `end` | Orders water for those hours at the wetland |
| `GET S/orders`, `GET S/orders/:id` | `?outstanding=true` for those with some | Gives the volume `ordered`, `delivered` so far and `expected`, and the `shortfall`. Its make-ups expect `made_up`, which leaves `outstanding` |
| `POST S/orders/:id/make_up` * | `flow` and `by`, both optional | Orders what's outstanding as soon as it fits, to end by `by`. The new order's `makes_up` is this one's id |
| `POST S/orders/:id/cancel` * | | Ends an order and its make-ups with the water that was already due to leave |
| `POST S/raise` * | `gate` | Gives a job, due next minute, to raise a gate that was set lower than its job asked, or that a low setting has left short while water spills there |
| `GET S/jobs`, `GET S/jobs/:id` | `?mine=true` for your own | Gives the open jobs, soonest first |
| `POST S/jobs/:id/claim`, `POST S/jobs/:id/release` | | Takes a job, or gives it up. The manager can release anyone's |
| `POST S/jobs/:id/report` | `at`, `setting` | Records the adjustment, replans, and shows the orders that it served |
| `GET S/adjustments` | | Lists what has been done, with each `setting` as it was reported. One that has been put right also has `corrected_to` |
| `POST S/adjustments/:job/correct` | `setting` | Puts right a gate's latest report, for its operator or a manager. It replans, and replies as a report does |
| `GET S/water` | `?at=` for the past or a forecast | Gives the water `released`, `delivered`, `lost`, `spilled` and `traveling` |

A list has `items` and `next`. Pass `next` as `?from=` for more, and `?limit=` for up to 500 at once.
A write that repeats an `Idempotency-Key` header isn't done twice.

A refusal has an `error` and a `message`, and a 400 names its `field`. An order gets 409
`over_capacity`, with the `channel`, its `capacity`, the flow `needed` and the time `at`, or 409
`too_soon`, with the `earliest_start`. A make-up gets 409 `nothing_outstanding`, `over_capacity` if its
flow wouldn't fit even alone, or `too_late`, with the `earliest_end`. A gate gets 409 `not_low` if it
should be no higher than it stands, or has a job due by next minute. A correction gets 409 `not_latest`
if its gate has been adjusted since.

**Limits.** There can be 1,000 systems of 100 channels. A channel carries up to 100,000,000 units a
minute, and takes up to a year. Over its life, a system takes 5,000 orders, which may pass 25,000
gates between them. An order has to end within ten years. A make-up counts as an order.

## What's checked
The proofs take the store's library on trust. Unless it says otherwise, each is about the calls that
finish. None of them says that the jobs deliver what was ordered, or that no water spills. Whether each
job has the right time and setting is only tested.

**Proved of the saved data, for every route**
- No route alters or removes an adjustment that has been saved, or a system. A report is saved with
  the minute and the setting that it gave. Reading those from the request is only tested.
- Only a report's operator or a manager puts it right, and the setting that they give is the one that's
  saved beside it. Reading that from the request, and refusing all but a gate's latest, are only tested.
- No gate is left open without a job to close it: a job that opens one has a later job that shuts
  it, and so does an adjustment, unless the gate has been shut since. That goes by the right settings.
- A gate's jobs are due in the order that they were planned for, and none asks for more than its
  channel can carry.
- Nobody takes a job that's someone else's, and only its operator can report it. Replanning never
  takes it away, though it may change its time and setting. Only that operator or a manager ends a
  claim, one at a time, and never by an order or a cancellation.
- A system's orders fit its channels. That's checked on every replan, and the proof is that no route
  changes the orders without the check. What's left after a cancellation always fits.

If an older build saved the data, the rules on open gates and on a gate's jobs are proved for each system
only from its next replan on.

**Proved of orders**
- In every minute, the flow that's worked out for a gate is what the orders below it need, with each
  channel's loss on top. For one channel and one minute, the loss is its percentage rounded up, and
  the inflow that's worked out for a wanted outflow gives exactly that.
- An order that's in time and within the system's limits gets 201 if those flows fit the channels.
  Otherwise it gets 409, and the reply has the name of a channel that would be overfilled, its
  capacity, and a flow over that which it would really need. Turning the request into an order, the
  times that travel adds, and the tests for "in time" and for the limits are only tested.
- An order that gets 201 is saved. A cancellation saves just the part of it that was to leave the
  storage before the next minute. Reading the clock, canceling its make-ups and leaving the other orders
  alone are only tested.
- A make-up's length is the fewest whole minutes that hold a given volume, and waiting for room only moves
  it later. That it's for what's outstanding, and starts in the first minute with room, is only tested.
- What's worked out as delivered to an order is at most what's expected, and that's at most what was
  ordered, so a shortfall is never negative. That those amounts are right, and get into the reply, is
  only tested.

**Proved of the plan and the water**
- Given the flows that the orders need, and each gate's adjustments and claims in order, making a plan never
  panics for any real dates, and no job in it is due before its gate's last adjustment. The jobs that are
  saved are just those in the plan. The rest of a replan, such as sharing out late water, is only tested.
- Before late water is shared out, each job in a plan asks for just the flow that's allowed at its step. The one
  exception is a low gate's claimed job for late water, which asks for the setting that the gate has. Telling
  which jobs those are is only tested.
- If the orders change ahead of an early job, some hours keep their old flows. In the other hours, each
  change of flow is the one that the orders need. Choosing those hours is only tested.
- When a gate's changes of flow are moved to follow late or early water, they keep their order. Each stays
  between its usual time and the time that its water arrives. A gate that has never been adjusted then
  catches as much as if it had kept to the water's times. For any other gate that's only tested, and so is
  working out those times and how much water comes.
- When a low setting leaves too little for the branches below, no branch's share of a minute's water is
  more than it needs, and none is short while some is left over. Working out how much there is, and
  turning the shares into jobs, are only tested.
- In every reply from `GET S/water`, the water released equals what's delivered, lost, spilled and
  traveling. That each of those five amounts is right is only tested.

**Only checked as it runs**
- Before a change is saved: only a manager orders water, an order is for one of its system's
  wetlands, a job that's reported is no longer open, and there are at most 1,000 systems.
- At each replan: a gate's adjustments are in order, and its claimed jobs come after them.
- In each forecast, and each replan while late water is going to an order: a gate's settings are in order of time.

**Only tested**
- Generated systems and seasons are compared with a plain minute-by-minute model: which orders are
  refused, where the water goes, and what each order gets. A crew of three claims, releases and
  reports the jobs. Their valid requests are accepted, and each change passes the store's checks.
- In those seasons, jobs that are done on time deliver exactly what was ordered, and the gates below
  catch a late or low release.
- Whichever gate is late or early in them, the gates below catch all of the water that passes it, and
  none is opened sooner or kept open longer for water that it doesn't get. A job that's done on a
  second visit moves them as one late report does.
- However that gate is set, no more is spilled below it than it passed over its jobs' settings.
- Orders that are placed or canceled between late and early jobs don't change where the water that
  has already left goes, and a new order is met in full.
- If claimed jobs are done as asked, that water takes the same course whether they're reported before
  the orders change or after.
- When one closing or lowering is late and the other gates are worked on time, nothing is spilled below
  it once its report is in. Opening a gate again takes no water from any order, goes no higher than the
  gate stood, and isn't asked for again once it's turned down.
- After a late, low setting at the first gate, no gate is corrected below its orders' share of the
  earlier water.
- If one lowering is late, but holds up no job at its gate, no order below it is short.
- A gate that's raised gets the setting that it would have had, or for late water one that takes as much.
  If it's the only gate that was set wrong or out of time, no more spills below it from then on than would have.
- A raise adds no job in the past, and an order in the same minute is met in full. If a gate is set several
  times for one step, the gates below follow what it lets through.
- After a low setting below a late lowering, no job sends that gate back to less than its orders need, and a
  job that's done when it's due and as asked makes no shortfall larger.
- While no job is overdue, a gate that low settings have left short can be raised if water is spilling there.
- After any mix of jobs and orders, a make-up is met in full, leaves nothing outstanding, and takes
  nothing from another order. It starts in the first minute that the model has room for it. Of several
  requests at once, one orders it.
- After any mix of jobs and orders, a report that's put right at once leaves the same jobs, shortfalls and
  totals as if it had been typed right. If the other gates are worked as asked and it's put right later,
  no more spills below it from then on than would have. The model's water goes by the right settings.
- Once a low gate has been opened for late water, any gate's latest report can be put right to 0, to half or all
  of what it asked, or to the largest setting, with no server error.
- If that opening, or one for a spill, is put right to less than it asked, it isn't asked for again. If only one
  job was late, the gate has the jobs that it would if it had been typed so. For the gates below, and for a
  manager's raise in between, there are only examples.
- A manager can disable just the managers who were added before her, and they stay out after a restart.
- The routes are tested with racing callers, crashes and disk faults, and test/largest.py and the
  scripts in slow/ run the built server at its limits.
