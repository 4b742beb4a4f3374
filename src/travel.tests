import keys
import server/scenarios
import ./movement { Movement }
import ./scene { admin, journey, record_all, server_keys, with_network }

with scenarios, keys.Keys, keys.KeyChecks = server_keys()

expect real_minutes(60, [5, 5]) == 60
expect real_minutes(60, [900, 5, 70]) == 70
expect real_minutes(60, [10, 40, 30, 20]) == 30

fn lane_to_york(from: Str) -> Lane {
  listed = json.decode<Lanes>(admin().get("/travel-times").body).items
  listed.first_where(lane => lane.from_site == from and lane.to_site == "york")
    else panic("York has that lane")
}

fn minutes_to_york(from: Str) -> Int { lane_to_york(from).minutes }

test "a lane keeps its planned time until three separate journeys have been timed" {
  with_network(() => {
    record_all([
      journey("leeds", "york", 1, 90m),
      Movement { ..journey("leeds", "york", 1, 90m), ref: "same-van" },
      journey("leeds", "york", 2, 70m),
      journey("leeds", "york", 3, 0m),
      journey("york", "leeds", 4, 80m),
    ])
    expect minutes_to_york("leeds") == 45

    record_all([journey("leeds", "york", 5, 80m + 1s)])
    expect minutes_to_york("leeds") == 81 and minutes_to_york("warehouse") == 240
  })
}

test "only the latest journeys count" {
  with_network(() => {
    record_all(
      List.filled_by(28, day => journey("leeds", "york", day, if day < 20 { 30m } else { 100m }))
    )
    expect minutes_to_york("leeds") == 100
  })
}

test "exactly the last 15 journeys count, by when they arrived" {
  with_network(() => {
    // Each is a minute slower than the one before, from 101 to 115.
    record_all(List.filled_by(15, i => journey("leeds", "york", 2 + i, 101m + 1m * i)))
    expect lane_to_york("leeds").journeys == 15 and minutes_to_york("leeds") == 108

    // An older one that's recorded late is the 16th, and would raise the median.
    record_all([journey("leeds", "york", 1, 900m)])
    expect lane_to_york("leeds").journeys == 15 and minutes_to_york("leeds") == 108

    // This left first of all, but arrived last, so it takes the place of the 101.
    record_all([journey("leeds", "york", 0, 24h * 30)])
    expect lane_to_york("leeds").journeys == 15 and minutes_to_york("leeds") == 109
  })
}

test "a journey of a year is timed, and a longer one isn't" {
  with_network(() => {
    year = 24h * 365
    record_all([-400, -401, -402].map(day => journey("leeds", "york", day, year + 1us)))
    expect lane_to_york("leeds").journeys == 0 and minutes_to_york("leeds") == 45

    record_all([-403, -404, -405].map(day => journey("leeds", "york", day, year)))
    expect minutes_to_york("leeds") == 365 * 24 * 60
  })
}
