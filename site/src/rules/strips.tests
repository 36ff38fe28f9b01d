import ./pins { desk_with, on_stage }

test "a loop is close to ringing within 3 dB of it" {
  // With one filter on her note, the Queen's loop gain at 78 cm is her fader less 2 dB. At 77 cm
  // it's 0.1 dB more.
  (centimeters, fader, gain, risk) = each<(Int, Fader, Int?, Risk)>(
    (78, -18, none, :closed),
    (78, -1, some(-30), :safe),
    (77, -1, some(-29), :close),
    (78, 2, some(0), :close),
    (77, 2, some(1), :ringing),
  )

  (now, board) = (on_stage(queen_away: centimeters), desk_with(fader, [33]))
  expect now.loop_gain(board, :queen) == gain and risk_of(now, board, :queen) == risk
}
