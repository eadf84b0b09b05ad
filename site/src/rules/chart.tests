import ./helpers { run_to, surge_of, works_of }

test "a clam's strip shows only the water that reached it" {
  var works = works_of(:wakeful, surge_of(:muddy, 26, 46))
  works.set_rest(3, :morning, true)
  run_to(edit works, 60)
  expect waters(works, 2, 0, 60) == [Span { from: 28, to: 48, value: Water.muddy }]
  expect waters(works, 3, 0, 60) == [Span { from: 29, to: 36, value: Water.muddy }]
  expect rests(works, 3, 40, 50) == [Span { from: 40, to: 50, value: true }]
}

test "a spill appears only when it has gone past the gate" {
  var works = works_of(:wakeful, surge_of(:tainted, 10, 20))
  run_to(edit works, 31)
  expect waters(works, 0, 0, 31).is_empty()
  works.tick()
  expect waters(works, 0, 0, 32) == [Span { from: 10, to: 20, value: Water.tainted }]
}

test "a closing is split where its reason changes" {
  var works = works_of(:wakeful, surge_of(:muddy, 5, 12))
  works.feed(0)
  run_to(edit works, 20)
  expect closings(works, 0, 0, 20) == [
    Span { from: 0, to: 5, value: ShutReason.full },
    Span { from: 5, to: 12, value: ShutReason.water },
  ]
  expect pen_line(works, 0, 10, 12) == "11,86 12,86"
}

test "the alarm's band ends with the alarm, though the gate stays shut for longer" {
  var works = works_of(:wakeful, surge_of(:muddy, 10, 30))
  run_to(edit works, 60)
  expect alarms(works, 0, 60) == [Span { from: 17, to: 35, value: true }]
}

test "spans cover just the ticks that have a value, and are as long as they can be" (
  values: List<Bool?>,
) {
  found = spans(0, values.size, tick => values[tick])
  for tick, value in values {
    covering = found.filter(span => span.from <= tick < span.to).map(span => span.value)
    expect covering.size <= 1 and covering.first() == value
  }

  for i in 1..found.size {
    expect found[i - 1].to < found[i].from or found[i - 1].value != found[i].value
  }
}

expect pen_depth(:open(100)) == 11 and pen_depth(:open(30)) == 64
