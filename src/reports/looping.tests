// Reports on what happens if a routine goes round again and again.
import /src/report { Report }

// What the report says of looping this routine, which by default is for one dancer.
fn advice(routine: Str, settings: Str = "plaza 4m by 2m") -> List<Text> {
  found = report.check("{settings}\nroutine a = {routine}")
  expect found.has_passed
  (found.text.cut_text("Looped").1 else "").lines().map(text => Text(text.trim()))
}

test "a routine that ends on the wrong foot passes, but can't be looped" {
  expect advice("step L")
    == ["doesn't join: it starts with the left foot, and ends with the weight on it"]
}

test "a routine that comes home can be looped for ever" {
  expect advice("step L left, step R right")
    == ["joins up, and ends where it began, so it needs no more floor"]
  expect advice("step L left, step R left, turn around") == [
    "joins up, and is back where it began every 2 times",
    "any number of times needs 2 m by 1 m, which fits",
    "front row 1 m from the plaza's front edge",
    "longest row's left end 2.5 m from its left edge",
  ]
  expect advice("step L left 1m, step R left, turn left")[1]
    == "any number of times needs 2.5 m by 2.5 m, which doesn't fit"
}

test "a lap is measured, and fitted to the plaza, for all the rows" {
  square = "step L left 1m, step R, turn left"
  expect advice(square, "rows 3, 2\nplaza 6m by 4m") == [
    "joins up, and is back where it began every 4 times",
    "any number of times needs 5 m by 3.5 m, which fits",
    "front row 0.75 m from the plaza's front edge",
    "longest row's left end 2 m from its left edge",
  ]
  expect advice(square, "rows 3, 2\nplaza 6m by 3m")[1..]
    == ["any number of times needs 5 m by 3.5 m, which doesn't fit"]
}

test "a routine that drifts runs out of plaza" {
  expect advice("step L left, step R") == [
    "joins up, but drifts 0.5 m left each time",
    "the plaza has room for 6 times, from this start:",
    "front row 1 m from the plaza's front edge",
    "longest row's left end 3.5 m from its left edge",
  ]
}

test "a drift gets its start even if that many times would be too long a song to count" {
  largest = "plaza 10000000000000m by 10000000000000m\nmargin 0m"
  expect advice("step L left 1cm, step R", largest)[1..] == [
    "the plaza has room for 1,000,000,000,000,000 times, from this start:",
    "front row 5000000000000 m from the plaza's front edge",
    "longest row's left end 10000000000000 m from its left edge",
  ]
}

test "a drifting routine that first steps the other way starts with room behind it" {
  expect advice("step L back 1m, step R forward 1.5m", "plaza 4m by 6m") == [
    "joins up, but drifts 0.5 m forward each time",
    "the plaza has room for 8 times, from this start:",
    "front row 4.5 m from the plaza's front edge",
    "longest row's left end 2 m from its left edge",
  ]
}

test "the times that fit are the most that a repeat would pass with" {
  routine =
    "(step L {each("left 30cm", "right 1m back 5cm", "")}, step R forward {each(1, 25, 40)}cm)"
  words = advice(routine)[1].words().list()
  times = words[5].to_int() else panic("the count is the sixth word")
  expect report.check("plaza 4m by 2m\nroutine a = repeat {times} {routine}").has_passed
  expect not report.check("plaza 4m by 2m\nroutine a = repeat {times + 1} {routine}").has_passed
}

fn advice_in_halves(routine: Str) -> Text { advice(routine, "rows 2\naisle 9m").join("\n") }

test "a loop in halves names the half that stumbles, or the left if both do" {
  ending = "foot, and ends with the weight on it"
  expect advice_in_halves("split step L")
    == "doesn't join: the left half starts with the left {ending}"
  expect advice_in_halves("step R, stand, split step R")
    == "doesn't join: the left half starts with the right {ending}"
  expect advice_in_halves("step R, stand, split step L")
    == "doesn't join: the right half starts with the right {ending}"
}

test "a loop in halves ends where it began only if both halves do, facing front" {
  expect advice_in_halves("split (step L left, step R right)")
    == "joins up, and ends where it began, so it needs no more floor"
  routine = each(
    "step L left, stand, split step R right, stand",
    "step L left, stand, split step R left, stand",
    "turn left, split turn right",
    "turn left, split turn left",
  )
  expect advice_in_halves(routine)
    == "joins up, but doesn't end as it began, so check it with repeat"
}

test "with no plaza, a lap gets a start on its own floor, and a drift gets none" {
  input = """
    rows 2, 3
    routine about = step L left 1m, step R forward, turn around
    routine slide = step L back 30cm left 20cm, step R
    """
  text = """
    phrase  beats  travel                   turn    ground          free foot        joins
    about       2  0.5 m forward, 1 m left  around  1 m by 0.5 m    left, then left  ok
    slide       2  0.3 m back, 0.2 m left   none    0.2 m by 0.3 m  left, then left  ok

    Every join is on the free foot.

    Routine about, for rows of 2, 3
      Floor   5 m by 3 m (15 m²), with 0.5 m clear around each dancer
      Start   front row 1 m from the floor's front edge
              longest row's left end 1.5 m from its left edge
      Looped  joins up, and is back where it began every 2 times
              any number of times needs 5 m by 3 m
              front row 1 m from the floor's front edge
              longest row's left end 1.5 m from its left edge

    Routine slide, for rows of 2, 3
      Floor   4.2 m by 2.8 m (12 m²), with 0.5 m clear around each dancer
      Start   front row 0.5 m from the floor's front edge
              longest row's left end 0.7 m from its left edge
      Looped  joins up, but drifts 0.3 m back, 0.2 m left each time

    """
  expect report.check(input) == Report { text, has_passed: true }
}

test "a routine passes even if its lap doesn't fit, or its drift only has room for one time" {
  input = """
    plaza 5m by 3m
    rows 2
    routine square = step R right 1.5m, step L right 1m, turn right
    routine march = step R forward 1m, step L forward 20cm
    """
  text = """
    phrase  beats  travel         turn   ground        free foot          joins
    square      2  2.5 m right    right  2.5 m by 0 m  right, then right  ok
    march       2  1.2 m forward  none   0 m by 1.2 m  right, then right  ok

    Every join is on the free foot.

    Routine square, for a row of 2
      Floor   5 m by 1 m (5 m²), with 0.5 m clear around each dancer
      Plaza   fits in 5 m by 3 m
      Start   front row 1.5 m from the plaza's front edge
              longest row's left end 0.5 m from its left edge
      Looped  joins up, and is back where it began every 4 times
              any number of times needs 5 m by 3.5 m, which doesn't fit

    Routine march, for a row of 2
      Floor   2.5 m by 2.2 m (6 m²), with 0.5 m clear around each dancer
      Plaza   fits in 5 m by 3 m
      Start   front row 2.1 m from the plaza's front edge
              longest row's left end 1.75 m from its left edge
      Looped  joins up, but drifts 1.2 m forward each time
              the plaza has room for 1 time, from this start:
              front row 2.1 m from the plaza's front edge
              longest row's left end 1.75 m from its left edge

    """
  expect report.check(input) == Report { text, has_passed: true }
}
