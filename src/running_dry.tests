// Having no water, or no inflow, is no recovery, however dry the earlier years were.
import keys
import server/scenarios
import ./scenes { a, inflow_policy, with_lakes }

with scenarios
with Keys, keys.KeyChecks = scenes.test_keys()

test "a lake that runs dry stays at the bottom, though an earlier year was empty too" {
  with_lakes([a], team => {
    team.gauge(a, 90, "2023-06-01", "2023-06-04")
    team.gauge(a, 2, "2024-06-01")
    team.gauge(a, 0, "2024-06-02", "2024-06-04")
    team.gauge(a, 1, "2025-06-01")
    team.confirm("2025-06-01", :severe)
    for (day, percent) in [(2, -1), (3, -3), (4, -5)] { team.gauge(a, percent, "2025-06-0{day}") }

    expect team.standing("2025-06-04") == "severe since 2025-06-01, 0 counted"
    expect team.trigger("2025-06-04") == :crossed
    expect team.report().json_at("storage_rank")
      == `{"value_m3":0,"years_lower":0,"years_equal":1,"years_higher":1,"percentile":0.00}`
    expect team.try_to_confirm("2025-06-04", :watch).status() == 409
  })
}

test "thirty days of no inflow are no recovery, though they rank as before" {
  with_lakes([a], inflow_policy, team => {
    for (year, inflow) in [(2023, 100), (2024, 0), (2025, 0)] {
      team.gauge(a, 50, "{year}-05-03", "{year}-06-04", inflow)
    }

    team.gauge(a, 50, "2024-05-03", inflow: 3000)
    expect team.trigger("2025-06-01", :inflow_percentile) == :crossed
    expect team.standing("2025-06-04") == "severe since 2025-05-26, 0 counted"
    expect team.trigger("2025-06-04", :inflow_percentile) == :within_margin
    expect team.report().json_at("inflow_rank")
      == `{"value_m3":0,"years_lower":0,"years_equal":1,"years_higher":1,"percentile":25.00}`
  })
}
