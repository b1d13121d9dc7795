import ./samples { landfall_source }

// What's said about the example, once a part of it is replaced.
fn complaint(part: Str, replacement: Str) -> Text {
  _ = parse(landfall_source.replace(part, replacement)) catch e { return "{e.path}: {e.reason}" }
  "accepted"
}

test "what a scene leaves out takes its default" {
  scene = parse(landfall_source)
  expect scene.radar == Radar { elevation_deg: 0.9, beam_width_deg: 1.6, range_km: 300.0 }
  expect scene.storm.winds == Winds { max_mps: 58.0, inflow_deg: 20.0, decay: 0.5 }
  expect scene.storm.bands.size == 3 and scene.hills.size == 3
}

test "the defaults are the ones in the README" {
  subject = parse(landfall_source)
  expect subject.storm.top_km == 14.0 and subject.storm.hemisphere == :north
  expect subject.storm.seed == 1
  expect Radar {} == Radar {
    east_km: 0.0,
    north_km: 0.0,
    tower_m: 30.0,
    elevation_deg: 0.5,
    beam_width_deg: 1.0,
    range_km: 250.0,
    wavelength: :c,
    wind_limit_mps: 26.0,
  }
}

test "a number out of range is refused" {
  expect complaint(`"range_km": 300`, `"range_km": 0`) == "radar.range_km: must be 10 to 1000"
  expect complaint(`"height_m": 900`, `"height_m": -1`) == "hills[1].height_m: must be 0 to 9000"
  expect complaint(`"to_km": 230`, `"to_km": 40`)
    == "storm.bands[0]: from_km must not be more than to_km"
}

test "a misspelled name is refused" {
  expect complaint("wind_limit_mps", "wind_limit").starts_with("radar.wind_limit: ")
}

test "a track has to be one that a storm could follow" {
  expect complaint(`"hour": 4`, `"hour": 0`)
    == "storm.track: each point's hour must be later than the one before"
  expect complaint(`"hour": 4`, `"hour": 0.1`)
    == "storm.track: the storm can't move faster than 200 km an hour"
  expect Track.of([]) is none
}

// In hundredths of an hour and of a km.
type Start = Int where 0 <= it <= 99_999
type Span = Int where 1 <= it <= 2500
type Origin = Int where -500_000 <= it <= -1000

// Each number is the float that's nearest to its decimal, as it would be in a scene file.
fn point_at(hundredths: Int, east_mm: Int, north_mm: Int) -> TrackPoint {
  TrackPoint {
    hour: F64(hundredths) / 100.0,
    east_km: F64(east_mm) / 1e6,
    north_km: F64(north_mm) / 1e6,
  }
}

test "200 km an hour is accepted and 200.1 isn't, between any hours given to hundredths" (
  start: Start,
  span: Span,
  origin: Origin,
) {
  end = min(start + span, 100_000)
  from_mm = origin * 10_000
  (east_fifths, north_fifths) = each((5, 0), (3, 4))
  for (tenths_kmh, is_allowed) in [(2000, true), (2001, false)] {
    fifth_mm = tenths_kmh * (end - start) * 200
    track = [
      point_at(start, from_mm, from_mm),
      point_at(end, from_mm + east_fifths * fifth_mm, from_mm + north_fifths * fifth_mm),
    ]

    expect (Track.of(track) is not none) == is_allowed
  }
}

// The shortest legs are the ones that rounding changes most.
test "200 km an hour is accepted in every hundredth of an hour" {
  for start in 0..100_000 {
    track = [point_at(start, 4_095_010_000, 0), point_at(start + 1, 4_097_010_000, 0)]
    expect Track.of(track) is not none
  }
}

test "a storm can't jump, however short the time and the distance" {
  start = TrackPoint { hour: 0.0, east_km: 0.0, north_km: 0.0 }
  expect Track.of([start, TrackPoint { ..start, hour: 1e-300, east_km: 1e-12 }]) is none
}

test "a scene has up to 15 places, and none by default" {
  expect parse(landfall_source).places.is_empty()
  place = `{"east_km": 0, "north_km": 0}`
  fifteen = List.filled(15, place).join(", ")
  expect complaint(`"hills"`, "\"places\": [{fifteen}], \"hills\"") == "accepted"
  expect complaint(`"hills"`, "\"places\": [{fifteen}, {place}], \"hills\"")
    == "places: can have at most 15, so P is one too many"
}

fn coast_complaint(points: [Text]) -> Text {
  complaint(`"hills"`, "\"coast\": [{points.join(", ")}], \"hills\"")
}

test "a coast has 2 to 200 points, which may repeat, or none" {
  expect parse(landfall_source).coast.is_empty()
  point: Text = `{"east_km": -5000, "north_km": 5000}`
  for count in [0, 2, 200] {
    expect coast_complaint(List.filled(count, point)) == "accepted"
  }

  for count in [1, 201] {
    expect coast_complaint(List.filled(count, point)) == "coast: must have 2 to 200 points, or none"
  }
}

test "a coast has the same bounds as the hills" {
  origin: Text = `{"east_km": 0, "north_km": 0}`
  expect coast_complaint([origin, `{"east_km": 5000.1, "north_km": 0}`])
    == "coast[1].east_km: must be -5000 to 5000"
  expect coast_complaint([`{"east_km": 0, "north_km": -5000.1}`, origin])
    == "coast[0].north_km: must be -5000 to 5000"
}
