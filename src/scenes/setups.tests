// The systems and situations that scenes of several topics start from.
import server/scenarios { TestClient }
import ./steps { describe, march, place, raise, report, skip_to }

// Water takes 36 hours to reach Reeds, and 30 to reach Gums.
pub const marshes = `
  {"name":"Marshes","channels":[
  {"name":"Main","travel_minutes":1440,"loss_percent":10,"capacity":1000},
  {"name":"North","from":"Main","travel_minutes":720,"loss_percent":20,"capacity":450,"wetland":"Reeds"},
  {"name":"South","from":"Main","travel_minutes":360,"loss_percent":0,"capacity":600,"wetland":"Gums"}]}
  `

pub fn describe_marshes(manager: TestClient) -> Text { describe(manager, marshes) }

// Orders 360 a minute at Reeds for ten hours, and returns the system's path.
pub fn order_for_reeds(manager: TestClient) -> Text {
  system = describe_marshes(manager)
  place(manager, system, "Reeds", 360, "04T00:00", "04T10:00")
  system
}

const main_channel = `{"name":"Main","travel_minutes":1440,"loss_percent":10,"capacity":2000}`
const north_channels = `
  {"name":"North","from":"Main","travel_minutes":720,"loss_percent":20,"capacity":500},
  {"name":"Cut","from":"North","travel_minutes":60,"loss_percent":0,"capacity":400,"wetland":"Reeds"}
  `
const south_channel = `
  {"name":"South","from":"Main","travel_minutes":360,"loss_percent":0,"capacity":600,"wetland":"Gums"}
  `

// Where South is listed among Main's branches. The first is served first.
pub type South = last | first | absent

// Reeds is two gates below Main in this system, so North is partway down.
pub fn describe_cut(manager: TestClient, south: South = :last) -> Text {
  branches = match south {
    :last => "{north_channels},{south_channel}"
    :first => "{south_channel},{north_channels}"
    :absent => north_channels
  }

  describe(manager, `{"name":"Cut","channels":[` + "{main_channel},{branches}]}")
}

// North is to be open from 03T12:00 to 03T22:00, and Cut from 04T00:00 to 04T10:00.
pub fn order_through_cut(
  manager: TestClient,
  has_gums_order: Bool = true,
  south: South = :last,
) -> Text {
  system = describe_cut(manager, south)
  place(manager, system, "Reeds", 360, "04T01:00", "04T11:00")
  if has_gums_order { place(manager, system, "Gums", 540, "03T16:00", "04T12:00") }
  system
}

// Main is shut 27 hours late, when North has been shut for three.
pub fn shut_main_late(manager: TestClient) -> Text {
  system = order_for_reeds(manager)
  report(manager, system, "Main 0 02T22:00", "04T01:00", 0, sent: :after_others)
  system
}

// Main is shut 37 hours late, when both North and Cut have been.
pub fn shut_main_late_above_cut(manager: TestClient) -> Text {
  system = order_through_cut(manager, has_gums_order: false)
  report(manager, system, "Main 0 02T22:00", "04T11:00", 0, sent: :after_others)
  system
}

// On Marshes, Main is then to be raised from 250 to 500 at 03T12:00, and North a day later.
pub fn order_twice_for_reeds(manager: TestClient, system: Str) {
  for from in ["04T00:00", "05T00:00"] { place(manager, system, "Reeds", 180, from, "09T00:00") }
}

// Orders 360 a minute at Reeds for 14 days, and returns the system's path.
pub fn order_long_for_reeds(manager: TestClient) -> Text {
  system = describe_marshes(manager)
  place(manager, system, "Reeds", 360, "04T00:00", "18T00:00")
  system
}

// Main is opened halfway for the long order, and a manager has it raised at 02T18:00.
pub fn raise_main(manager: TestClient) -> Text {
  system = order_long_for_reeds(manager)
  report(manager, system, "Main", "02T12:00", 250)
  skip_to("02T17:59")
  raised = raise(manager, system, "Main")
  expect raised.status() == 201 and raised.int_at("setting") == 500
  expect raised.text_at("due") == march("02T18:00")
  expect manager.get("{system}/jobs/{raised.text_at("id")}").body == raised.body
  system
}

// Main's opening for the long order is reported on time, with this setting.
pub fn open_main_as(manager: TestClient, setting: Int) -> Text {
  system = order_long_for_reeds(manager)
  report(manager, system, "Main", "02T12:00", setting)
  system
}
