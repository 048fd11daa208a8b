import ./helpers { Attempts, play }

test "strikes come back from their pegs, counted from the first" (attempts: Attempts) {
  strikes = play(attempts).0.strikes
  expect strikes_for(pegs_for(strikes))
    == strikes.map(strike => Strike { ..strike, at: strike.at - strikes[0].at })
}
