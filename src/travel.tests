import keys
import server/scenarios
import ./movement { Movement }
import ./scene { admin, journey, record_all, server_keys, with_network }

with scenarios, keys.Keys, keys.KeyChecks = server_keys()

expect real_minutes(60, [5, 5]) == 60
expect real_minutes(60, [900, 5, 70]) == 70
expect real_minutes(60, [10, 40, 30, 20]) == 30

fn minutes_to_york(from: Str) -> Int? {
  listed = json.decode<Lanes>(admin().get("/travel-times").body).items
  listed.first_where(lane => lane.from_site == from and lane.to_site == "york")?.minutes
}

test "a lane keeps its planned time until three separate journeys have been timed" {
  with_network(() => {
    record_all([
      journey("leeds", "york", 1, 90m),
      Movement { ..journey("leeds", "york", 1, 90m), ref: "same-van" },
      journey("leeds", "york", 2, 70m),
      journey("leeds", "york", 3, 0m),
      journey("york", "leeds", 4, 80m),
    ])
    expect minutes_to_york("leeds") == 45

    record_all([journey("leeds", "york", 5, 80m + 1s)])
    expect minutes_to_york("leeds") == 81 and minutes_to_york("warehouse") == 240
  })
}

test "only the latest journeys count" {
  with_network(() => {
    record_all(
      List.filled_by(28, day => journey("leeds", "york", day, if day < 20 { 30m } else { 100m }))
    )
    expect minutes_to_york("leeds") == 100
  })
}
