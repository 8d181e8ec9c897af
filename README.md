# Wetland Watering Gate Jobs

This HTTP service turns wetland water orders into timed gate adjustments for field operators. A
manager describes a branching channel system, and orders a flow at a wetland for certain hours. The
service works backward to the jobs at each gate. Operators claim those, and report the time and the
setting that they really used. The service then moves the jobs downstream, and says what each order
will get and how far short that is. The manager can send someone back to a gate that was set too low,
and make up the water that an order has missed. A mistyped setting can be put right afterward.

NOTES.md gives the finer rules, and a programmer should start with AGENTS.md.

## Running it
Build the service, and start it with the name and password of its first manager.

    stet build
    MANAGER_NAME=meg MANAGER_PASSWORD='a long password' tmp/main

It listens on 127.0.0.1:8080 (`HOST` and `PORT`), and keeps its data in data/ (`DATA`). Behind a
proxy, list its names in `HOSTS`. A manager is added the first time that her name is seen. To replace
one, start it with a new name, and have the new manager disable the old. If you start it again with the
same manager, it warns that "no working admin has the admin's name". That's harmless, and she can still log in.

The example below takes five minutes in another shell, and needs curl, Python and GNU date. It orders ten hours
of water for a wetland that's 36 hours downstream, and opens the first gate about three minutes late.

```sh
api() { route=$1; shift; curl -s "127.0.0.1:8080$route" -H "Authorization: Bearer $token" "$@"; echo; }
get() { python3 -c "import json, sys; print(json.load(sys.stdin)$1)"; }
at() { date -u -d "$1" +%FT%H:%M:00Z; }

token=$(curl -s 127.0.0.1:8080/login --json '{"name": "meg", "password": "a long password"}' | get '["token"]')
system=/systems/$(api /systems --json '{"name": "Marshes", "channels": [
  {"name": "Main", "travel_minutes": 1440, "loss_percent": 10, "capacity": 1000},
  {"name": "North", "from": "Main", "travel_minutes": 720, "loss_percent": 20, "capacity": 450, "wetland": "Reeds"},
  {"name": "South", "from": "Main", "travel_minutes": 360, "loss_percent": 2.5, "capacity": 600, "wetland": "Gums"}
]}' | get '["id"]')

order='{"wetland": "Reeds", "flow": 360, "start": "'$(at '36 hours 2 minutes')'", "end": "'$(at '46 hours 2 minutes')'"}'
api $system/orders --json "$order"  # 216000 units are expected.
api $system/orders --json "$order"  # A second is refused, since North can't carry both.
api $system/jobs                    # Main opens to 500, and North to 450 a day later.

job=$system/jobs/$(api $system/jobs | get '["items"][0]["id"]')
api $job/claim -X POST
sleep 300
api $job/report --json '{"at": "'$(at now)'", "setting": 500}'  # It's 360 short for each late minute.
api $system/jobs                                                # North now opens that much later.
api "$system/water?at=$(at '30 hours')"
```

## How water moves
- Flows, capacities and gate settings are in whole units a minute. The unit is yours to choose, such
  as a litre. Times are RFC 3339 with any offset, and come back in UTC.
- The first channel leaves the storage, and each other comes `from` the end of an earlier one. Each
  has a gate at its top, with the same name, and either feeds other channels or ends at a `wetland`.
- A channel loses `loss_percent` of each minute's inflow, rounded up and counted at its end.
- A gate takes up to its setting and its channel's capacity. Gates at one junction are served in the
  order that they're listed, and what none of them takes is spilled.
- If a gate is shut or lowered late, the jobs below it wait for the extra water. Gates that were shut
  before the report came in get jobs to open them again for what would spill, and to put them back. To
  turn that water down, report the opening with the setting that the gate already has.
- Late water goes to an order first. The gates that take it go down on time to what the orders leave
  over, and the rest of the way when it has passed.
- A gate that was set low, and is then opened for late water, is put back to the setting that it should have had.
- A claimed job that was done as it asked at the time was done as asked, even if an order or a cancellation
  changes it before the report comes in.
- A setting that's put right counts from when the gate was set. A gate below that was set by the mistaken
  report gets a job to raise it next minute, or a correcting job if it's too high.
- An opening for late water that's put right to less than it asked counts as turned down, or as reported low.

## Routes
Everything but `POST /login` and `GET /healthz` needs `Authorization: Bearer TOKEN`. Only a manager
may use the routes marked *. S stands for `/systems/:id`.

| Route | What it takes | What it does |
|-|-|-|
| `POST /login`, `POST /logout` | `name`, `password` to log in | Starts a session and gives its `token`, or ends it |
| `POST /password` | `password`, `new_password` | Changes your password, and gives a new `token` |
| `POST /people` * | `name`, `password` | Adds an operator |
| `GET /people`, `POST /people/:id/disable` * | | Lists everyone, or shuts out an operator or an earlier manager. Any other manager is 403 `outranked` |
| `POST /systems` * | `name`, `channels` | Describes a channel system |
| `GET /systems`, `GET S` | | Lists the systems, or shows one |
| `POST S/orders` * | `wetland`, `flow`, `start`, `end` | Orders water for those hours at the wetland |
| `GET S/orders`, `GET S/orders/:id` | `?outstanding=true` for those with some | Gives the volume `ordered`, `delivered` so far and `expected`, and the `shortfall`. Its make-ups expect `made_up`, which leaves `outstanding` |
| `POST S/orders/:id/make_up` * | `flow` and `by`, both optional | Orders what's outstanding as soon as it fits, to end by `by`. The new order's `makes_up` is this one's id |
| `POST S/orders/:id/cancel` * | | Ends an order and its make-ups with the water that was already due to leave |
| `POST S/raise` * | `gate` | Gives a job, due next minute, to raise a gate that was set lower than its job asked, or that a low setting has left short while water spills there |
| `GET S/jobs`, `GET S/jobs/:id` | `?mine=true` for your own | Gives the open jobs, soonest first |
| `POST S/jobs/:id/claim`, `POST S/jobs/:id/release` | | Takes a job, or gives it up. The manager can release anyone's |
| `POST S/jobs/:id/report` | `at`, `setting` | Records the adjustment, replans, and shows the orders that it served |
| `GET S/adjustments` | | Lists what has been done, with each `setting` as it was reported. One that has been put right also has `corrected_to` |
| `POST S/adjustments/:job/correct` | `setting` | Puts right a gate's latest report, for its operator or a manager. It replans, and replies as a report does |
| `GET S/water` | `?at=` for the past or a forecast | Gives the water `released`, `delivered`, `lost`, `spilled` and `traveling` |

A list has `items` and `next`. Pass `next` as `?from=` for more, and `?limit=` for up to 500 at once.
A write that repeats an `Idempotency-Key` header isn't done twice.

A refusal has an `error` and a `message`, and a 400 names its `field`. An order gets 409
`over_capacity`, with the `channel`, its `capacity`, the flow `needed` and the time `at`, or 409
`too_soon`, with the `earliest_start`. A make-up gets 409 `nothing_outstanding`, `over_capacity` if its
flow wouldn't fit even alone, or `too_late`, with the `earliest_end`. A gate gets 409 `not_low` if it
should be no higher than it stands, or has a job due by next minute. A correction gets 409 `not_latest`
if its gate has been adjusted since.

**The service has limits.** There can be 1,000 systems of 100 channels. A channel carries up to 100,000,000 units a
minute, and takes up to a year. Over its life, a system takes 5,000 orders, which may pass 25,000
gates between them. An order has to end within ten years. A make-up counts as an order.

## What's checked
The numbers here are those of the rules in NOTES.md. `stet prove` checks the proofs, and `stet test --scripts`
runs the tests. The proofs take the store's library on trust, and most are only about the calls that finish.

**These are proved.**
- In every reply from `GET S/water`, the water released equals what's delivered, lost, spilled and
  traveling (1). That each of those amounts is right is only tested.
- An order that's in time and within the limits is saved if its flows fit the channels, with their losses.
  Otherwise the reply names a channel that it would overfill (2). Reading the request, adding the travel
  times, and the tests for time and for the limits are only tested.
- No route alters or removes an adjustment (3) or a system. Only a report's operator or a manager puts it right.
- No job asks for more than its channel can carry (2), no gate is left open without a job to close it (6), and
  a gate's jobs are due in the order that they were planned for. If an older build saved a system, this is
  proved only from its next replan on.
- Nobody takes a job that's someone else's, only its operator can report it, and replanning never takes it
  away (7).
- Some of the sums inside are proved too. For instance, the shortfall that's worked out for an order is never
  negative, and a make-up is the fewest whole minutes that hold a given volume.

**These are checked on every change.** Only a manager orders water, an order is for one of its system's
wetlands, a job that's reported is no longer open, and there are at most 1,000 systems.

**The rest is only tested.** That includes whether each job has the right time and setting, whether the
wetlands get what was ordered, and whether water spills (4, 5 and 8 to 21).
- Generated seasons of up to six channels are compared with a plain minute-by-minute model of the water.
  They mix late, early, low, high and mistyped reports with orders, cancellations, raises and make-ups, but
  most rules are tried on only some of those mixes.
- The routes are tested with examples, racing callers, crashes and disk faults. Only those tests cover
  accounts (13) and racing make-ups (15).
- test/largest.py and the scripts in slow/ run the built server at its limits.

**Rule 10 has limits.** It says that an order or a cancellation doesn't change where the water that has already
left goes, even if a job's report comes in after the change. Such a report is called backdated.
- Late water that passes before its report comes in is missed.
- If two changes in the minute of the work turn a job back to the setting that was done, the report is taken
  as coming after them.
- A backdated report is only roughly replanned if later early work and another change of orders came before it.
- The rule covers only water that has left. Later jobs and shortfalls can depend on whether the report came first.
