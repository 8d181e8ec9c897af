// A season drives the planner directly, with no server, and measures its water by the model. The
// other files in this folder put generated systems through generated seasons, a topic to a file.
import error
import server/saved_state { Tx }
import ../demand { Order, OverCapacity }
import ../forecast { ledger, outlooks }
import ../make_ups
import ../model { Setting, Wish }
import ../network { Network }
import ../planning { SavedJob }
import ../series { Minute }
import ../state { Adjustment, Job, manager_role, State, System }
import ../water { Fate }
import ./inputs { Few, Person, Request, Slip }

// A busy season starts in this minute, and all of its water has arrived by the end.
pub const start_of_season = 20
pub const end_of_season = 150

pub data Season {
  state: State,
  network: Network,
  now: Minute = 0,
  changes: Int = 0,
  right_settings: Map<Text, Int> = Map(),  // by the id of each report that has been put right
}

// The orders all have to fit.
pub fn Season.new(network: Network, now: Minute = 0, orders: [Order] = []) -> Season {
  var season = Season { state: State {}, network, now }
  season.state.systems.insert("s", System { name: "s", network, described_at: 0 })
  for order in orders { season.offer(order) }

  expect season.state.orders.size() == orders.size
  season
}

// Makes a change as the store would, and expects it to pass the rules. Fake changes at the same
// moment make the same ids, so each gets a millisecond of its own.
fn Season.change<E>(edit self, user_id: Str, make: fn(edit State, edit Tx) fails E) {
  @changes += 1
  role = if user_id == "meg" { manager_role } else { 0 }
  var tx = saved_state.fake_tx(user_id, Moment.from_ms(@now * 60_000 + @changes), role)
  var after = copy @state
  make(edit after, edit tx)
  saved_state.run_rules(@state, after, edit tx)
  expect tx.broken_rule is none
  @state = after
}

pub fn Season.place(edit self, order: Order) {
  @change("meg", (state, tx) => { _ = planning.place_order(edit state, edit tx, "s", order) })
}

// An order has to be refused just when the model finds a channel overfilled.
fn Season.offer(edit self, order: Order) {
  channels = @network.channels
  wishes = @wishes() + [@wish(order)]
  @place(order) catch OverCapacity(over) {
    at = over.at + @network.minutes_to_gate(over.channel)
    expect model.inflow_needed(channels, wishes, over.channel, at) == over.needed
    expect over.needed > channels[over.channel].capacity
    return
  }

  for position, channel in channels {
    for minute in @now..@now + 66 {
      expect model.inflow_needed(channels, wishes, position, minute) <= channel.capacity
    }
  }
}

pub fn Season.order(edit self, request: Request) {
  channels = @network.channels
  tips = List.filled_by(channels.size, i => i).filter(i => channels[i].wetland is not none)
  start = @now + 1 + request.notice * 2
  @offer(Order {
    channel: tips[request.wetland % tips.size],
    flow: 1 + request.flow * 4,
    start,
    end: start + 1 + request.length * 2,
  })
}

pub fn Season.cancel(edit self, pick: Few) {
  orders = @state.orders.all()
    .to_list()
    .filter(((_, order)) => order.end > @now + 1 and not order.is_canceled)
  if orders.is_empty() { return }
  id = orders[pick % orders.size].0.1
  @change("meg", (state, tx) => { _ = planning.cancel_order(edit state, edit tx, "s", id) })
}

// Returns whether a make-up was placed. That has to leave nothing outstanding on its order.
pub fn Season.make_up(edit self, pick: Few, flow: Few?) -> Bool {
  ids = @outstanding()
  id = ids.get(pick % max(ids.size, 1)) else return false
  now = @now
  @change("meg", (state, tx) => {
    order = make_ups.order_for(state, "s", id, flow.map(few => 3 + few * 4), now)
    _ = planning.place_order(edit state, edit tx, "s", order)
  }) catch OverCapacity(_) {
    // The order's own flow did fit.
    expect flow is not none
    return false
  }

  expect not @outstanding().has(id)
  true
}

// Someone else's job has to be refused.
pub fn Season.take_job(edit self, user_id: Str, id: Str) {
  holder = @holder(id) else user_id
  @change(user_id, (state, tx) => {
    _ = planning.claim_job(edit state, tx, "s", id)
  }) catch error.Error { status: 409, .. } {
    expect holder != user_id
  }

  expect @holder(id) == holder
}

// Only the job's operator and the manager may release it.
pub fn Season.give_up(edit self, user_id: Str, id: Str) {
  holder = @holder(id)
  is_allowed = holder is none or holder == user_id or user_id == "meg"
  @change(user_id, (state, tx) => {
    planning.release_job(edit state, edit tx, "s", id)
  }) catch error.Error { status: 403, .. } {
    expect not is_allowed
  }

  expect @holder(id) == if is_allowed { none } else { holder }
}

// The job is done by its operator, or by `volunteer` if it has none.
pub fn Season.do_job(edit self, id: Str, at: Minute, setting: Int, volunteer: Person = :olly) {
  operator = @holder(id) else volunteer.name
  @take_job(operator, id)
  @change(operator, (state, tx) => {
    _ = planning.report_job(edit state, edit tx, "s", id, at, setting)
  })
}

// Does a gate's next job at this time, as asked unless there's a `setting`.
pub fn Season.do_next(edit self, gate: Size, at: Minute, setting: Int? = none) {
  SavedJob { id, job } = copy @jobs_at(gate)[0]
  @now = at
  @do_job(id, at, setting else job.setting)
}

pub fn Season.planned_time(self, job: Job) -> Minute {
  job.planned + @network.minutes_to_gate(job.gate)
}

// Returns when a job is done if it slips. It can't be before the job ahead of it.
pub fn Season.slipped(self, job: Job, slip: Slip) -> Minute {
  max(@planned_time(job) + slip, @last_adjusted(job.gate))
}

// Reports a gate's next jobs, at the settings that they ask for.
pub fn Season.slip_jobs(edit self, gate: Size, slips: [Slip]) {
  for slip in slips {
    SavedJob { id, job } = copy @jobs_at(gate).first() else return
    @do_job(id, @slipped(job, slip), job.setting)
  }
}

// Returns the new job, or none if the gate isn't low.
pub fn Season.raise(edit self, gate: Size) -> Job? {
  var job: Job? = none
  @change("meg", (state, tx) => {
    job = planning.raise_gate(edit state, edit tx, "s", gate).job
  }) catch error.Error { status: 409, .. } {}

  job
}

pub fn Season.correct(edit self, id: Str, setting: Int) {
  @change("meg", (state, tx) => {
    _ = planning.correct_report(edit state, edit tx, "s", id, setting)
  })

  @right_settings[id] = setting
}

// Does the chosen jobs as asked, soonest first. One that's overdue is done at once, unless it
// `is_backdated` to when it was due. Jobs that are due together go from the top down, or else by
// age.
pub fn Season.work(
  edit self,
  is_chosen: fn(Job) -> Bool,
  is_top_first: Bool = true,
  is_backdated: Bool = false,
) {
  loop {
    chosen = @state.jobs.all().to_list().filter(((_, job)) => is_chosen(job))
    ((_, id), job) =
      copy chosen.min_by(((_, it)) => (it.due, if is_top_first { it.gate } else { 0 })) else return
    @now = max(@now, job.due)
    @do_job(id, if is_backdated { job.due } else { @now }, job.setting)
  }
}

// Works on time until this minute, perhaps leaving one gate alone. The two take ties in different
// orders, so that the tests meet both.
pub fn Season.work_until(edit self, until: Minute, except: Size? = none) {
  @work(job => job.gate != except and job.due <= until, is_top_first: except is none)
  @now = until
}

fn Season.wish(self, order: Order) -> Wish {
  var travel = 0, position: Size? = order.channel
  while position is some(here) {
    travel += @network.channels[here].travel_minutes
    position = @network.channels[here].parent
  }

  Wish {
    channel: order.channel,
    flow: order.flow,
    start: order.start + travel,
    end: order.end + travel,
  }
}

pub fn Season.wishes(self) -> List<Wish> { @state.orders.all().values().map(order => @wish(order)) }

// A time by which all of the water has arrived.
pub fn Season.horizon(self) -> Minute {
  max(@now + 120, (@wishes().map(wish => wish.end).max() else 0) + 1)
}

// Returns the ids of the orders that have water outstanding.
fn Season.outstanding(self) -> List<Text> {
  by_id = outlooks(@state, "s", @now)
  @state.orders.all().to_list().filter_map((((_, id), order)) => {
    if (try by_id.get(id)).outstanding(order) > 0 { id } else { none }
  })
}

pub fn Season.jobs_at(self, gate: Size) -> List<planning.SavedJob> {
  planning.jobs_by_gate(@state, "s", @network)[gate]
}

fn Season.holder(self, id: Str) -> Text? { (try @state.jobs.get(("s", id))).claimed_by }

// Returns a gate's latest adjustment, and its id.
pub fn Season.latest(self, gate: Size) -> (Text, Adjustment)? {
  rows = @state.adjustments.all_by(it => it.number).to_list()
  (key, made) = try rows.last_where(((_, it)) => it.job.gate == gate)
  (key.1, made)
}

pub fn Season.last_adjusted(self, gate: Size) -> Minute {
  @state.adjustments.all().values().filter(made => made.job.gate == gate).map(made => made.at).max()
    else 0
}

pub fn Season.standing(self, gate: Size) -> Int {
  planning.marks_by_gate(@state, "s", @network)[gate].last()?.setting else 0
}

pub fn Season.is_below(self, gate: Size, above: Size) -> Bool {
  gate != above and @network.path_to(gate).has(above)
}

// Returns the channels that a gate's water goes down, starting with its own.
fn Season.channels_from(self, gate: Size) -> List<Size> {
  List<Size>
    .filled_by(@network.channels.size, it => it)
    .filter(it => it == gate or @is_below(it, gate))
}

// Every adjustment that has been made, and then every open job. One that's due before `earliest`,
// or else before now, is done then.
pub fn Season.settings(self, earliest: Minute? = none) -> List<Setting> {
  made = @state.adjustments.all().to_list().sorted_by(((_, each)) => each.number)
  open = @state.jobs.all().values().sorted_by(job => (job.planned, job.due))
  made.map((((_, id), each)) => Setting {
    gate: each.job.gate,
    at: each.at,
    flow: @right_settings.get(id) else each.setting,
  })
    + open.map(job => Setting {
      gate: job.gate,
      at: max(job.due, earliest else @now),
      flow: job.setting,
    })
}

// Returns where the water has gone by `until`, if every open job is done when it's due.
pub fn Season.as_due(self, until: Minute = end_of_season) -> model.Water {
  model.run(@network.channels, @settings(earliest: 0), until)
}

// Returns where the water has gone by now.
pub fn Season.so_far(self) -> model.Water { model.run(@network.channels, @settings(), @now) }

// Returns what each gate takes of the water that has left the storage by now, minute by minute.
pub fn Season.course_so_far(self) -> List<List<Int>> {
  taken = @as_due(@horizon()).taken
  List.filled_by(taken.size, gate => copy taken[gate][..@now + 1 + @network.minutes_to_gate(gate)])
}

// Returns how much of the `water` that passed a gate is spilled.
pub fn Season.spilled_below(self, gate: Size, water: model.Water) -> Int {
  @channels_from(gate).sum(channel => water.spilled[channel])
}

// Returns how much is spilled of the water that passes a gate from next minute on.
pub fn Season.still_to_spill(self, gate: Size) -> Int {
  release = @now + 1 - @network.minutes_to_gate(gate)
  @spilled_below(gate, @as_due()) - @channels_from(gate).sum(channel => {
    @as_due(release + @network.minutes_to_end(channel)).spilled[channel]
  })
}

// Does every job when it's due, or now if it's overdue. Returns what each order has got.
pub fn Season.finish(self) -> List<Int> {
  var season = copy self
  season.work_until(@horizon())
  model.granted(season.so_far(), @wishes())
}

pub fn Season.expect_to_match_model(self) {
  for until in [@now / 2, @now, @now + 9, @horizon()] {
    modeled = model.run(@network.channels, @settings(), until)
    found = ledger(@state, "s", @now, until)
    expect found.released == modeled.released
    for i, fate in found.channels {
      expect fate == Fate {
        delivered: modeled.delivered[i].sum(),
        lost: modeled.lost[i],
        spilled: modeled.spilled[i],
        traveling: modeled.in_channels[i].sum(),
      }
    }
  }

  by_id = outlooks(@state, "s", @now)
  in_order = @state.orders.all().keys().map(key => by_id.get(key.1) else panic("it has an outlook"))
  so_far = @so_far()
  in_the_end = model.run(@network.channels, @settings(), @horizon())
  expect in_order.map(outlook => Int(outlook.delivered)) == model.granted(so_far, @wishes())
  expect in_order.map(outlook => Int(outlook.expected)) == model.granted(in_the_end, @wishes())
}

pub fn Season.expect_workable_jobs(self) {
  for gate, channel in @network.channels {
    jobs = @jobs_at(gate).map(saved => saved.job)
    expect ([@last_adjusted(gate)] + jobs.map(job => job.due)).is_sorted()
    expect jobs.all(job => job.setting <= channel.capacity)

    // No gate is left open.
    expect (@settings().last_where(setting => setting.gate == gate)?.flow else 0) == 0
  }
}

pub fn Season.expect_next_order_to_be_met(edit self) {
  for pick in 0..@state.orders.size() { @cancel(0) }
  @now += 1
  @order(Request { wetland: 0, flow: 0, notice: 0, length: 7 })
  @work_until(@horizon())
  modeled = @so_far()
  expect model.granted(modeled, @wishes()).last() == 15
}
