import ./beam { tenths }

// The map's own entries, without the three that every page has.
fn labels_of(view: View) -> Text {
  legend = view.page_legend(has_pins: false, has_coast: false)
  labels = legend.map(swatch => view.label(swatch, WindScale { limit: 260 }))
  expect labels.last_items(3) == ["radar and rings", "lettering", "page"]
  labels[..labels.size - 3].join("; ")
}

test "the rain legends run from heavy to light" {
  levels = "65 and up; 60-65; 55-60; 50-55; 45-50; 40-45; 35-40; 30-35; 25-30; 20-25; 15-20; 10-15"
  expect labels_of(:rain) == "{levels}; no echo; missing data"
  expect labels_of(:true_rain) == "{levels}; under 10"
}

test "the wind display's legend stops at the limit, and the true speed's goes on" {
  away = "22-26 away; 18-22 away; 14-18 away; 10-14 away; 6-10 away; 2-6 away"
  toward = "2-6 toward; 6-10 toward; 10-14 toward; 14-18 toward; 18-22 toward; 22-26 toward"
  readable = "{away}; 0-2 either way; {toward}"
  expect labels_of(:wind) == "{readable}; no echo; missing data"

  far_away = "over 56 away; 46-56 away; 36-46 away; 26-36 away"
  far_toward = "26-36 toward; 36-46 toward; 46-56 toward; over 56 toward"
  expect labels_of(:unwrapped) == "{far_away}; {readable}; {far_toward}; no echo; missing data"
}

test "the other legends count down in even steps" {
  expect labels_of(:ground_wind)
    == "90 and up; 80-90; 70-80; 60-70; 50-60; 40-50; 30-40; 20-30; 10-20; 0-10"
  heights = "9 and up; 8-9; 7-8; 6-7; 5-6; 4-5; 3-4; 2-3; 1-2; 0-1"
  expect labels_of(:layout) == "{heights}; hill; track and eye; missing data"
}

test "the wind's marks have the hills and the rain after the beam's width" {
  causes = "beam too high; beam too wide; partly blocked; weakened by rain"
  unread = "no echo, wind unseen; blocked by a hill; out of range"
  expect labels_of(:wind_marks)
    == "wrapped; {causes}; crosswind, reads low; {unread}; can be trusted"
}

test "pins add two entries to a legend that has missing data, and none to any other" {
  view = each(View.all)
  plain = view.page_legend(has_pins: false, has_coast: false)
  added = view.page_legend(has_pins: true, has_coast: false).filter(swatch => not plain.has(swatch))
  expect added.map(swatch => view.label(swatch, WindScale { limit: 260 })).join("; ")
    == if plain.has(:missing) { "missing data, pin; missing data, halo" } else { "" }
}

test "a coast adds its own entry to a legend, and one more if that has missing data" {
  (view, has_pins) = (each(View.all), each(false, true))
  plain = view.page_legend(has_pins, has_coast: false)
  added = view.page_legend(has_pins, has_coast: true).filter(swatch => not plain.has(swatch))
  expect added.map(swatch => view.label(swatch, WindScale { limit: 260 })).join("; ")
    == if plain.has(:missing) { "missing data, coast; coast" } else { "coast" }
}

test "the pins' entries follow missing data, and the coast's come before the page's own three" {
  view = each(View.rain, View.wind, View.unwrapped, View.layout)
  expect view.page_legend(has_pins: true, has_coast: true).last_items(8)
    == [:missing, :missing_stroke, :missing_halo, :missing_coast, :coast, :guide, :ink, :paper]
}

test "each mark has the name that the README explains" {
  names: List<(Mark, Text)> = [
    (:trustworthy, "can be trusted"),
    (:out_of_range, "out of range"),
    (:blocked, "blocked by a hill"),
    (:partly_blocked, "partly blocked"),
    (:weakened, "weakened by rain"),
    (:too_high, "beam too high"),
    (:too_wide, "beam too wide"),
    (:wrapped, "wrapped"),
    (:crosswind, "crosswind, reads low"),
    (:unseen, "no echo, wind unseen"),
  ]

  view = each(View.rain_marks, View.wind_marks)
  expect Mark.all.map(mark => (mark, view.label(:mark(mark), WindScale { limit: 260 }))) == names
}

fn tenths_in(number: Str) -> Int { tenths(number.to_float() else panic("it's a number")) }

// Reads a wind label as a student would. A speed is positive away from the radar.
fn describes(label: Str, speed: Tenths) -> Bool {
  if label == "0-2 either way" { return speed.abs() <= 20 }

  (span, direction) = label.cut_last(' ')
  outward = if speed > 0 { "away" } else { "toward" }
  if direction != outward { return false }
  if span.strip_prefix("over ") is some(low) { return speed.abs() > tenths_in(low) }

  (low, some(high)) = span.cut('-') else return false
  tenths_in(low) < speed.abs() <= tenths_in(high)
}

test "a wind's label gives its direction and its speed, whatever the limit" (scale: WindScale) {
  fastest = scale.limit + 400
  for speed in -fastest..=fastest {
    expect describes(View.unwrapped.label(scale.swatch(speed), scale), speed)
  }
}
