// These tests put generated systems through generated seasons, and compare them with the model. The
// tests of the planner itself are in seasons/.
import ./model
import ./seasons/events { apply_and_check, Event }
import ./seasons/inputs { Few, network_of, Reach, Request }
import ./seasons/season { Season }

test "whatever happens, the books match the model and the jobs make sense" (
  first: Reach,
  others: List<Reach>,
  requests: [Request; 3],
  events: List<Event>,
) {
  var season = Season(network_of([first] + others))
  for request in requests { season.order(request) }

  for event in events { apply_and_check(edit season, event) }

  season.expect_to_match_model()
}

test "jobs that are done on time deliver exactly what was ordered" (
  first: Reach,
  others: List<Reach>,
  rounds: List<(Request, Few, Few?)>,
) {
  set_time_limit(120s)
  var season = Season(network_of([first] + others))
  for (request, minutes, canceled) in rounds {
    season.order(request)
    season.work_until(season.now + minutes)
    if canceled is some(pick) { season.cancel(pick) }
  }

  season.work_until(season.horizon())
  modeled = season.so_far()
  ordered = season.wishes().map(wish => wish.flow * (wish.end - wish.start))
  expect model.granted(modeled, season.wishes()) == ordered
  expect modeled.delivered.sum(flows => flows.sum()) == ordered.sum() and modeled.spilled.sum() == 0
  expect season.state.jobs.size() == 0
}
