// The stored data, and the rules that every change to it has to pass.
import server/saved_state { Tx }
import server/store
import ./demand { Order }
import ./late_water { LateWater }
import ./network { Flow, Name, Network }
import ./pins { Pin }
import ./schedule { Detour, Overrun }
import ./series { Minute }

pub const manager_role = 1  // An operator's role is 0, and each later manager's is higher.
const max_systems = 1_000

pub data System { name: Name, network: Network, described_at: Minute }

pub type Key = (Text, Text)  // a system's id, and then the row's own

// Whether one row was added before another. Every id comes from `tx.new_id()`, whose ids rise even
// if the clock goes back. So they can order what happened within one minute, which times can't.
pub fn was_added_before(id: Str, other_id: Str) -> Bool { id < other_id }

// An adjustment that's still to be made. `planned` is by the release clock, and `due` by the real
// one.
pub data Job {
  gate: Size,
  planned: Minute,
  due: Minute,
  setting: Flow,
  claimed_by: Text? = none,
  detour: Detour? = none,  // Most jobs have none, which keeps their rows small.
}

// Whether it's only for late water.
pub fn Job.is_extra(self) -> Bool { @detour?.is_extra == true }

pub data JobIndexes { due: store.Index<(Text, Minute)> }

pub JobIndexes is store.Indexes<Key, Job> {
  fn add_keys(edit self, key: Key, job: Job) { @due.add((key.0, job.due)) }
}

// A job that has been done, under the same key.
pub data Adjustment {
  number: Size,  // how many of its system's adjustments were reported before it
  job: Job,      // as it stood when it was reported
  at: Minute,
  setting: Flow,  // as it was typed, so plan by `State.corrected`
}

// Whether the gate was set lower than its job asked. That's all that "low" means.
pub fn Adjustment.is_low(self) -> Bool { @setting < @job.setting }

pub data AdjustmentIndexes { number: store.Index<(Text, Int)> }

pub AdjustmentIndexes is store.Indexes<Key, Adjustment> {
  fn add_keys(edit self, key: Key, adjustment: Adjustment) {
    @number.add_unique((key.0, adjustment.number))
  }
}

// A step that was added to the plan of a gate that's too low. Both times are by the release clock.
pub data Raise {
  planned: Minute,
  due: Minute,
  puts_back: Bool = false,  // It's only there because the gate has to be put back after late water.

  // If it only follows from a raise or a correction above, how many reports there had been by then.
  follows_after: Size? = none,
}

// Whether a manager asked for it at this gate.
pub fn Raise.was_asked_for(self) -> Bool { not @puts_back and @follows_after is none }

// What pinning the plan from `start` on replaced.
pub data Replaced {
  start: Minute,
  pins: List<(Size, Pin)>,             // by gate
  raises: List<(Size, Raise)> = [],    // by gate
  planned: List<(Text, Minute)> = [],  // by the id of each job or adjustment
}

// A change to the orders, or to the pins that one made. `at` is by the real clock.
pub data Revision {
  at: Minute,
  reports: Size,  // how many its system had had by then
  from: Minute,   // when it took effect, by the release clock
  replaced: Replaced,
  orders: List<(Text, Order?)> = [],  // as they were, by id. One that it added is none.
  asked: List<(Text, Flow)> = [],     // each claimed job's setting until then, if it affected any
}

pub fn Revision.has_pinned(self) -> Bool { @replaced.start < @from }

// Returns what a job asked for until this, if it was claimed.
pub fn Revision.asked_by(self, job_id: Str) -> Flow? {
  (try @asked.first_where(job => job.0 == job_id)).1
}

// The rows that a report's replanning changed, as they were before. Those that it added are none.
pub data Undo {
  id: Text,  // the report's
  reported: Minute,
  jobs: List<(Key, Job?)>,
  late_water: List<(Key, LateWater?)>,
  overruns: List<((Text, Int, Minute), Overrun?)>,
  moved_steps: List<(Key, Minute?)> = [],
  pins: List<((Text, Int, Minute), Pin?)> = [],
  raises: List<((Text, Int), Raise?)> = [],
  revisions: List<(Key, Revision?)> = [],
}

pub Undo is store.Row { moved_steps as "settled_until" }

// Whether the report went by its job as it was before the orders changed. Only such a report saves
// a revision, for the pins that it makes again.
pub fn Undo.was_backdated(self) -> Bool { not @revisions.is_empty() }

pub type State {
  pub systems: store.Table<Text, System> = store.Table(),
  pub orders: store.Table<Key, Order> = store.Table(),
  pub jobs: store.Table<Key, Job, store.InMemory, JobIndexes> = store.Table(),
  pub adjustments: store.Table<Key, Adjustment, store.InMemory, AdjustmentIndexes> = store.Table(),

  // The right setting of an adjustment whose report was mistyped, under the same key.
  pub corrections: store.Table<Key, Flow> = store.Table(),

  // What an adjustment's job asked for when it was done, if the orders changed before its report.
  pub asked: store.Table<Key, Flow> = store.Table(),

  // The changes to the orders that a claimed job may have been done before. Each gets its id before
  // the jobs that it adds get theirs.
  pub revisions: store.Table<Key, Revision> = store.Table(),

  // The step that a past visit counts as having made, where that's no longer its job's `planned`.
  // An adjustment can't be altered, so `move_visit` keeps that here, under the visit's key.
  pub moved_steps: store.Table<Key, Minute> = store.Table(),

  // The plan that was kept for the water that such an adjustment let through, by system, gate and
  // start.
  pub pins: store.Table<(Text, Int, Minute), Pin> = store.Table(),

  // The late water that may still need catching, under the key of the adjustment that ended it. A
  // spill has no adjustment, so it gets a new id when its gate is raised.
  pub late_water: store.Table<Key, LateWater> = store.Table(),

  // By system, gate and end. They outlast their water, since later shares can depend on them.
  pub overruns: store.Table<(Text, Int, Minute), Overrun> = store.Table(),

  // By system and gate. Each is kept until a job for its step is reported.
  pub raises: store.Table<(Text, Int), Raise> = store.Table(),

  // By system, if its last replan was for a report.
  pub undos: store.Table<Text, Undo> = store.Table(),
}

pub State is store.Tables { moved_steps as "settled_until" }

// Returns a system's orders, in the order that they were placed.
pub fn State.orders_of(self, system_id: Str) -> List<Order> {
  claim result.size == @orders.count_under(system_id)
  claim every key: Key {
    if key.0 == system_id and @orders.row(key) is some(order) { result.has(order) }
  }

  @orders.all().under(system_id).values()
}

// Returns an adjustment with the settings that count, for itself and for its job.
pub fn State.corrected(self, key: Key, made: Adjustment) -> Adjustment {
  claim result == Adjustment {
    ..made,
    job: Job { ..made.job, setting: @asked.row(key) else made.job.setting },
    setting: @setting_of(key, made),
  }

  job = Job { ..made.job, setting: @asked.get(key) else made.job.setting }
  Adjustment { ..made, job, setting: @corrections.get(key) else made.setting }
}

pub spec fn State.setting_of(self, key: Key, made: Adjustment) -> Flow {
  @corrections.row(key) else made.setting
}

pub fn State.orders_fit(self, system_id: Str) -> Bool {
  system = @systems.get(system_id) else return false
  demand.can_carry(system.network, @orders_of(system_id))
}

spec fn State.is_valid(self) -> Bool {
  every key: Key { @is_workable(key) }
}

pub proof fn new_state_is_valid() { claim State {}.is_valid() }

// What's true of the job or the adjustment that has this key, if there is one.
pub spec fn State.is_workable(self, key: Key) -> Bool {
  @gets_shut(key)
    and if @jobs.row(key) is some(job) {
      @is_within_capacity(key.0, job) and @keeps_turn(key.0, job)
    }
}

pub spec fn State.is_within_capacity(self, system_id: Str, job: Job) -> Bool {
  @systems.row(system_id) is some(system)
    and system.network.channels.get(job.gate) is some(channel)
    and job.setting <= channel.capacity
}

// It's due before every job at its gate that was planned for later.
pub spec fn State.keeps_turn(self, system_id: Str, job: Job) -> Bool {
  every key: Key {
    if key.0 == system_id
        and @jobs.row(key) is some(later)
        and later.gate == job.gate
        and later.planned > job.planned {
      later.due > job.due
    }
  }
}

// Whatever opens a gate, be it a job or an adjustment, is followed by something that shuts it.
pub spec fn State.gets_shut(self, key: Key) -> Bool {
  (if @jobs.row(key) is some(job) and job.setting > 0 { @has_closing_after(key.0, job) })
    and if @adjustments.row(key) is some(made) and @setting_of(key, made) > 0 {
      @has_closing(key.0, made.job.gate) or @was_shut_since(key.0, made)
    }
}

pub spec fn State.has_closing_after(self, system_id: Str, job: Job) -> Bool {
  any key: Key {
    key.0 == system_id
      and @jobs.row(key) is some(closing)
      and closing.gate == job.gate
      and closing.setting == 0
      and closing.planned >= job.planned
      and closing.due > job.due
  }
}

pub spec fn State.has_closing(self, system_id: Str, gate: Int) -> Bool {
  any key: Key {
    key.0 == system_id
      and @jobs.row(key) is some(closing)
      and closing.gate == gate
      and closing.setting == 0
  }
}

pub spec fn State.was_shut_since(self, system_id: Str, made: Adjustment) -> Bool {
  any key: Key {
    key.0 == system_id
      and @adjustments.row(key) is some(later)
      and later.job.gate == made.job.gate
      and @setting_of(key, later) == 0
      and later.number >= made.number
  }
}

pub const database = saved_state.Database<State>.new()

pub State is saved_state.Stored {
  keeps_members = true

  fn rules(before: State, after: State, edit tx: Tx) {
    // A new table won't compile until it's listed here.
    State {
      systems,
      orders,
      jobs,
      adjustments,
      corrections,
      asked: _,
      revisions: _,
      moved_steps: _,
      pins: _,
      late_water: _,
      overruns: _,
      raises: _,
      undos: _,
    } = after

    // Everything else is worked out from a system's channels, so an edit would rewrite the past.
    systems_are_fixed = systems.all_old_rows(before.systems, _ => false)
    kept_systems_are_fixed = tx.keeps_rule("a system is never altered", systems_are_fixed)
    proved require kept_systems_are_fixed

    adjustments_are_fixed = adjustments.all_old_rows(before.adjustments, _ => false)
    kept_adjustments_are_fixed =
      tx.keeps_rule("an adjustment that has been made is never altered", adjustments_are_fixed)
    proved require kept_adjustments_are_fixed

    reported_by_holder = adjustments.all_changes(before.adjustments, (key, _, _) => {
      holder_of(before.jobs.get(key)) == tx.user_id
    })

    kept_reported_by_holder =
      tx.keeps_rule("a job is reported by the operator who claimed it", reported_by_holder)
    proved require kept_reported_by_holder

    // This isn't proved, since a proof doesn't know that a new job never gets an old one's id.
    reported_once = adjustments.all_changes(before.adjustments, (key, _, _) => not jobs.has(key))
    tx.guard_rule("a job that's reported is no longer open", reported_once)

    is_manager = tx.role >= manager_role
    corrected_by_reporter = corrections.all_changes(before.corrections, (key, _, _) => {
      adjustments.get(key) is some(made) and (is_manager or made.job.claimed_by == tx.user_id)
    })

    kept_corrected_by_reporter =
      tx.keeps_rule("a report is put right by its operator or a manager", corrected_by_reporter)
    proved require kept_corrected_by_reporter

    manager_orders = orders.all_changes(before.orders, (_, _, _) => is_manager)
    tx.guard_rule("only a manager orders water", manager_orders)

    for_a_wetland = orders.all_changes(before.orders, ((system_id, _), _, changed) => {
      order = changed else return true
      systems.read(
        system_id,
        system => system.network.channels.get(order.channel)?.wetland is not none,
      ) == true
    })

    tx.guard_rule("an order is for one of its system's wetlands", for_a_wetland)

    // Every replan relies on this, so a system that broke it could take no more reports.
    orders_fit =
      orders.all_changes(before.orders, ((system_id, _), _, _) => after.orders_fit(system_id))
    kept_orders_fit = tx.keeps_rule("a system's orders fit its channels", orders_fit)
    proved require kept_orders_fit

    within_capacity = jobs.all_changes(before.jobs, ((system_id, _), _, changed) => {
      job = changed else return true
      systems.read(system_id, system => job.setting <= system.network.channels[job.gate].capacity)
        == true
    })

    tx.guard_rule("no job asks for more than its channel can carry", within_capacity)

    claims_are_respected = jobs.all_changes(before.jobs, (_, old_job, new_job) => {
      taker = holder_of(new_job) else return true
      taker == (holder_of(old_job) else tx.user_id)
    })

    kept_claims_are_respected =
      tx.keeps_rule("nobody takes a job that's someone else's", claims_are_respected)
    proved require kept_claims_are_respected

    // Replanning follows an order, a cancellation, a report or a release. Only the last two end a
    // claim, and then only the one that they're about, so any other is one that replanning dropped.
    claims_last = jobs.all_changes(before.jobs, (key, old_job, new_job) => {
      holder = holder_of(old_job) else return true
      if holder_of(new_job) is not none { return true }
      (holder == tx.user_id or is_manager)
        and orders.all_changes(before.orders, (_, _, _) => false)
        and adjustments.all_changes(before.adjustments, (reported, _, _) => reported == key)
        and jobs.all_changes(before.jobs, (other, was, now) => {
          other == key or holder_of(was) == holder_of(now)
        })
    })

    kept_claims_last =
      tx.keeps_rule("a claim lasts until its job is reported or released", claims_last)
    proved require kept_claims_last

    tx.guard_rule(
      "there are at most 1,000 systems",
      systems.size() <= max_systems,
      message: "There are too many systems.",
    )

    // These are about all of a system's jobs, so checking them at each change would be slow.
    if not tx.skips_proof {
      proved require if before.is_valid() { after.is_valid() }
    }
  }
}

pub fn holder_of(job: Job?) -> Text? { (try job).claimed_by }
