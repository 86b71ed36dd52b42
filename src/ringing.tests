import math { tau }

fn listen(edit bars: Bars, ticks: Int) -> List<F32> {
  var samples = List<F32>(), blocks = List.filled(span, [F32(0); samples_per_tick])
  for _ in 0..ticks {
    bars.ring(1, edit blocks)
    samples.extend(blocks[0])
  }

  samples
}

fn peak(samples: [F32]) -> F32 {
  var highest = F32(0)
  for sample in samples { highest = max(highest, sample.abs()) }
  highest
}

test "a tick at a time gives the samples that the formula does" {
  tuned = Tuning(_ => true)
  var bars = Bars(tuned)
  bars.strike(60, :melody)
  for index, sample in listen(edit bars, 100) {
    t = F64(index) / 48_000.0
    var expected = 0.0
    for (hz, level, fade) in [(261.6256, 1.0, 0.3), (1046.502, 0.45, 0.09), (2616.256, 0.2, 0.03)] {
      expected += level / (1.0 + hz * hz / 25e6) * (-t / fade).exp() * (tau * hz * t).sin()
    }

    expect (F64(sample) - expected).abs() < 0.001
  }
}

test "the lowest bar and the highest both sound, and have died away when the recording ends" {
  tuned = Tuning(_ => true)
  var bars = Bars(tuned)
  bars.strike(each(12, 127), :melody)
  expect peak(listen(edit bars, 20)) > 0.1
  bars.wait(ring_out_ticks - 20)
  expect peak(listen(edit bars, 70)) < 0.0004
}

test "a roll doesn't build up or cancel itself" {
  tuned = Tuning(_ => true)
  var bars = Bars(tuned)
  gap = each(50, 51, 52)
  for _ in 0..10 {
    bars.strike(60, :melody)
    expect 0.9 < peak(listen(edit bars, gap)) < 3.0
  }

  expect bars.ringing.size == 3
}

test "every bar is at rest when it's said to be, even after the fastest roll" {
  tuned = Tuning(_ => true)
  for bar in 12..=127 {
    var bars = Bars(tuned)
    for _ in 0..500 {
      bars.strike(bar, :melody)
      bars.wait(1)
    }

    bars.wait(ticks_to_rest(bar) - 1)
    expect bars.ringing.is_empty()
  }
}
