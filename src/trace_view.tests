import ./waiting { after_beats, play_to_midnight }

test "a day's rattles stand over the events that made them, with their names" {
  var frame = Frame.new((36, 11))
  draw(edit frame, after_beats(seed: 7, beats: 539))
  expect frame.text().lines() == [
    "            ▃▆           ▃         ▾",
    "            ██  ▄       ▆█",
    "            ██ ▅█       ██",
    "⡀⡀██⡀⡀⡀⡀⡀⡀⡀⡀██⡀██⡀⡀⡀⡀⡀⡀⡀██⡀⡀⡀⡀⡀⡀⡀⡀⡀⡀",
    "  ██    ▆█  ██▃██▆      ██  ▁▄",
    "▁▁██▁▁▁▁██▁▁██████▁▁▁▁▁▁██▁▁██▁▁▁▁▁▁",
    "  F@8        C@4         M@6",
    "06    09    12    15    18    21",
    "··F━━━━━····························",
    "············C━━·····················",
    "························M━━━········",
  ]
}

test "a column shows the worst of its readings, and today's before yesterday's" {
  // At 12:04 on the second day, the crowd has barely set out. Yesterday's were rattling by 12:16.
  trace = after_beats(seed: 7, beats: 570 + 182).settlement.trace
  expect peak(trace, 12, 36) == trace.readings[36] and trace.readings[36]?.day == 2
  expect (trace.readings[37]?.wobble else 0) > (trace.readings[36]?.wobble else 0)

  columns = each(36, 54)
  for column in 19..columns {
    readings = trace.readings.chunks(108 / columns).get(column) else panic("it has readings")
    expect peak(trace, column, columns)?.wobble == readings.filter_map(one => one?.wobble).max()
  }
}

test "the board draws the trace as it will stand at midnight, and marks the present by day" {
  var planner = after_beats(seed: 7, beats: each(570 + 90, 545)), player = copy planner
  planner.open_board()
  planner.give(:strengthen_pumps)
  player.give(:strengthen_pumps)
  play_to_midnight(edit player)

  var planned = Frame.new((36, 11)), lived = Frame.new((36, 11))
  draw(edit planned, planner)
  draw(edit lived, player)
  if not planner.settlement.station.time.is_night() { lived.put(6, 0, "▾", palette.heading) }
  expect planned.text() == lived.text()
}
