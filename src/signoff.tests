fn march(day: Int) -> Date { Date.of(2027, 3, day) else panic("not a day in March") }

fn pass(observer_id: Str, day: Int) -> Observation {
  Observation { observer_id, verdict: :pass, note: "Seen.", day: march(day) }
}

fn miss(observer_id: Str, day: Int) -> Observation {
  Observation { ..pass(observer_id, day), verdict: :miss }
}

fn withdrawn(seen: Observation) -> Observation { Observation { ..seen, is_withdrawn: true } }

test "it takes two observers, at least the gap apart" {
  expect status_of([], 7) == :unstarted
  expect status_of([pass("ann", 1)], each(0, 7)) == :seen_once
  expect status_of([pass("ann", 1), pass("bo", 7)], 7) == :seen_once
  expect status_of([pass("ann", 1), pass("bo", 8)], 7) == :confirmed
  expect status_of([pass("ann", 1), pass("ann", 30)], 7) == :seen_once
  expect status_of([pass("ann", 1), pass("bo", 1)], 0) == :confirmed
}

test "a miss wipes out the passes that were recorded before it, even on the same day" {
  expect status_of([miss("cy", 1), pass("ann", 1), pass("bo", 8)], 7) == :confirmed
  expect status_of([pass("ann", 1), miss("cy", 1), pass("bo", 8)], 7) == :seen_once
  expect status_of([pass("ann", 1), pass("bo", 8), miss("cy", 8)], 7) == :unstarted
}

test "a withdrawn observation counts for nothing" {
  expect status_of([pass("ann", 1), withdrawn(miss("cy", 2)), pass("bo", 8)], 7) == :confirmed
  expect second_showing_from([withdrawn(pass("ann", 1)), pass("bo", 8)], 7) == march(15)
}

test "any standing pass can be the earlier one" {
  history = [pass("ann", 1), pass("bo", 4)]
  expect second_showing_from(history, 7) == march(8)
  expect could_advance(history, 7, each("bo", "cy"), march(8))
  expect not could_advance(history, 7, "ann", march(10))
  expect could_advance(history, 7, "ann", march(11))
  expect confirming_passes(history + [pass("ann", 11)], 7) == (pass("bo", 4), pass("ann", 11))
}

test "anyone's pass confirms from the gap after a second person's earliest pass" {
  history = [pass("ann", 1), pass("ann", 2), pass("bo", 4), pass("cy", 5)]
  expect anyone_from(history, 7) == march(11)
  expect ruled_out(history, 7, march(each(1, 8, 10))) == "ann"
  expect ruled_out(history, 7, march(11)) is none
  expect anyone_from(history[..2], 7) is none and ruled_out(history[..2], 7, march(31)) == "ann"
  expect anyone_from([pass("bo", 1), miss("cy", 1), pass("ann", 2)], 7) is none
  expect ruled_out([pass("ann", 1), pass("bo", 1)], 7, march(1)) is none

  set_back = [pass("ann", 3), pass("bo", 1)]
  expect anyone_from(set_back, 7) == march(10) and ruled_out(set_back, 7, march(9)) == "bo"
}

test "the pair that's named is the first to confirm the skill since its last miss" {
  undone = [pass("ann", 1), pass("bo", 8), miss("cy", 9)]
  since = [pass("cy", 10), pass("bo", 11), pass("cy", 17), pass("ann", 18), pass("bo", 19)]
  expect confirming_passes(undone[..] + since, 7) == (pass("cy", 10), pass("ann", 18))
}

test "a gap that runs past the end of the calendar has no date" {
  late = Observation { ..pass("ann", 1), day: Date { year: 9999, month: 12, day: 30 } }
  expect second_showing_from([late], 1) == Date.of(9999, 12, 31)
  expect second_showing_from([late], 2) is none
}

test "only a skill that's been seen once has a date for its second showing" {
  expect second_showing_from([], 7) is none
  expect second_showing_from([pass("ann", 1)], 365) == Date.of(2028, 2, 29)
  expect second_showing_from([pass("ann", 1), pass("bo", 8)], 7) is none
}

test "days that are out of order, as after the clock is set back, are counted from the earliest" {
  expect second_showing_from([pass("ann", 2), pass("bo", 1)], 7) == march(8)
  expect status_of([pass("ann", 2), pass("bo", 1)], 1) == :seen_once
}

type Observer = ann | bo | cy
type DayOfMarch = Int where 1 <= it <= 20

test "every skill that's been seen once has a date" (
  steps: List<(Observer, Verdict, DayOfMarch, Bool)>,
) {
  history = steps.map(((observer, verdict, day, is_withdrawn)) => {
    Observation { ..pass(observer.name, day), verdict, is_withdrawn }
  })

  expect (second_showing_from(history, 7) is not none) == (status_of(history, 7) == :seen_once)
}
