test "a line starts and ends in silence, and peaks at half of full scale" {
  samples = speak(each(Actor.all), "Is it, Pip?", 1)
  expect rate / 2 < samples.size < 2 * rate
  expect samples.map(sample => sample.abs()).max() == 0.5
  expect samples[0].abs() < 1e-4 and samples.last_items(100).all(sample => sample.abs() < 1e-4)
}

// Returns the pitch, from 60 to 400 Hz, at which the samples are most like themselves.
fn pitch_of(samples: [F32]) -> F64 {
  var best = 0, best_score = 0.0
  for lag in rate / 400..rate / 60 {
    var score = 0.0
    for t in 0..samples.size - lag { score += samples[t] * samples[t + lag] }
    if score > best_score { (best, best_score) = (lag, score) }
  }

  F64(rate) / F64(best)
}

test "each actor speaks near their own pitch" {
  actor = each(Actor.all)
  expect pitch_of(speak(actor, "aaaa.", 1)[10_000..12_400]).is_near(actor.pitch, 0.1 * actor.pitch)
}
