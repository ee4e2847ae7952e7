import ../views/wording { movement }
import ./samples { hamlet }
import ./selection { Selection }

const first_step = Period { from: 0, to: 1 }

// All three are in percent.
fn verdict(median: F64, index: F64, margin: F64 = 1.0) -> Verdict {
  growth = 1.0 + index / 100.0
  range = Range { low: growth - margin / 100.0, high: growth + margin / 100.0 }
  Comparison {
    period: first_step,
    median: 1.0 + median / 100.0,
    index: Estimate { growth, range },
  }.verdict()
}

test "each way for the two changes to differ has its verdict" {
  expect verdict(17.0, 0.5) == :only_mix and verdict(-20.0, 1.5) == :only_mix
  expect verdict(10.0, 9.0) == :agree and verdict(0.0, 0.0) == :agree
  expect verdict(1.0, 8.0) == :hidden and verdict(1.0, -8.0) == :hidden
  expect verdict(9.0, -5.0) == :opposite and verdict(-9.0, 5.0) == :opposite
  expect verdict(20.0, 8.0) == :overstated and verdict(-20.0, -8.0) == :overstated
  expect verdict(5.0, 15.0) == :understated and verdict(-5.0, -15.0) == :understated
}

test "a wide range settles only what lies outside it" {
  expect verdict(30.0, 1.0, margin: 12.0) == :unclear
  expect verdict(10.0, 1.0, margin: 12.0) == :too_few_pairs
  expect verdict(30.0, 25.0, margin: 12.0) == :too_few_pairs
  expect verdict(60.0, 25.0, margin: 12.0) == :overstated
  expect verdict(14.0, 10.0, margin: 4.5) == :agree
}

test "values are only said to have moved if the whole range, as it's printed, says so" {
  expect verdict(4.9, 1.45, margin: 1.5) == :unclear
    and verdict(4.9, 1.45, margin: 1.3) == :overstated
  expect verdict(0.5, -3.0, margin: 3.2) == :unclear and verdict(0.5, -3.0, margin: 2.8) == :hidden
  expect verdict(9.0, 3.0, margin: 2.96) == :unclear
    and verdict(9.0, 3.0, margin: 2.94) == :overstated
}

test "values aren't said to have hardly changed if the index moved by 2% or more" {
  expect verdict(9.0, -4.0, margin: 4.2) == :unclear
    and verdict(9.0, -1.9, margin: 4.2) == :only_mix
}

test "if the index is sure of a direction, the two only agree when the median takes it too" {
  for sign in [1.0, -1.0] {
    expect verdict(sign * 0.06, sign * 2.0) == :agree
    expect [0.04, 0.0, -0.6].all(median => verdict(sign * median, sign * 2.0) == :hidden)
    expect verdict(sign * -1.5, sign * 1.2) == :only_mix
    expect verdict(sign * -0.6, sign * 2.0, margin: 1.96) == :agree
  }
}

test "a period is compared only if both of its ends have figures" {
  market = Market(hamlet(), Selection {}, 0)
  expect compare(market, first_step).gap()?.to_fixed(1) == "302.5"
  expect compare(market, Period { from: 0, to: 2 }).verdict() == :no_index
  expect compare(market, Period { from: 0, to: 3 }).verdict() == :no_sales
}

// Real medians can differ by exactly 0.05%, as $500,000 and $500,250 do.
test "a median on the very edge of holding steady agrees just when it's printed as a move" {
  for last in [499_749.0, 499_750.0, 500_250.0, 500_251.0] {
    (median, growth) = (last / 500_000.0, if last > 500_000.0 { 1.02 } else { 0.98 })
    index = Estimate { growth, range: Range { low: growth - 0.01, high: growth + 0.01 } }
    found = Comparison { period: first_step, median, index }.verdict()
    expect (found is :agree) == (movement(median) != "held steady")
  }
}
