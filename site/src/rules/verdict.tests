// The home moon makes two laps between readings, and the partner is this far ahead of it at each.
fn with_gaps(gaps: [Int]) -> List<Reading> {
  List.filled_by(gaps.size, i => Reading { home: 720 * i, partner: 720 * i + gaps[i] })
}

// Each moon moves steadily, by this many degrees between readings.
fn steady(partner: Int, home: Int, count: Int = 200) -> List<Reading> {
  List.filled_by(count + 1, i => Reading { home: home * i, partner: 17 + partner * i })
}

test "a horseshoe goes nearly all the way round, and comes back" {
  expect doubt(with_gaps([20, 180, 340, 180, 20]), :horseshoe) is none
  expect doubt(with_gaps([-700, -540, -380, -540, -700]), :horseshoe) is none
  expect doubt(with_gaps([45, 315, 45]), :horseshoe) is none
  expect doubt(with_gaps([45, 315, 46]), :horseshoe) == :small_swing
}

test "a moon that's drifting slowly by is neither a horseshoe nor a tadpole" {
  expect doubt(with_gaps([20, 100, 180, 260, 340]), :horseshoe) == :small_swing
  expect doubt(with_gaps([100, 80, 60, 40]), :tadpole(:ahead)) == :small_swing
}

test "moons that draw level don't share an orbit" {
  expect doubt(with_gaps([20, each(360, 380, 700), 20]), :horseshoe) == :they_pass
  expect doubt(with_gaps([60, 420, 60]), :tadpole(:ahead)) == :they_pass
}

test "a tadpole keeps to its own side" {
  expect doubt(with_gaps([40, 90, 40]), :tadpole(:ahead)) is none
  expect doubt(with_gaps([40, 90, 40]), :tadpole(:behind)) == :other_side
  expect doubt(with_gaps([-40, -90, -40]), :tadpole(:behind)) is none
  expect doubt(with_gaps([40, 180, 40]), :tadpole(:ahead)) == :both_sides
}

// The code and its claims share their limits, so only a test can tell if one of those changes.
test "a tadpole swings by 10 degrees each way, and may come within a degree of opposite" {
  expect doubt(with_gaps([169, 179, 169]), :tadpole(:ahead)) is none
  expect doubt(with_gaps([170, 179, 169]), :tadpole(:ahead)) == :small_swing
  expect doubt(with_gaps([169, 179, 170]), :tadpole(:ahead)) == :small_swing
  expect doubt(with_gaps([191, 181, 191]), :tadpole(:behind)) is none
  expect doubt(with_gaps([191, 180, 191]), :tadpole(:behind)) == :both_sides
}

test "moons that share an orbit have both to have made three laps" {
  (proposed, farthest): (Bond, Int) = each((:horseshoe, 340), (:tadpole(:ahead), 90))
  (home_travel, partner_travel) = (each(1079, 1080), each(1079, 1080))
  readings =
    with_gaps([20, farthest]) + [Reading { home: home_travel, partner: 20 + partner_travel }]
  expected: Doubt? = if min(home_travel, partner_travel) == 1080 { none } else { :too_short }
  expect doubt(readings, proposed) == expected
}

test "a rhythm counts the partner's laps first" {
  expect doubt(steady(90, 60), :rhythm(Ratio(3, 2))) is none
  expect doubt(steady(90, 60), :rhythm(Ratio(9, 6))) is none
  expect doubt(steady(90, 60), :rhythm(Ratio(2, 3))) == :slips
}

test "a near miss is refused once it has slipped a whole turn" {
  expect doubt(steady(91, 60, count: 179), :rhythm(Ratio(3, 2))) is none
  expect doubt(steady(91, 60, count: 180), :rhythm(Ratio(3, 2))) == :slips
}

test "a rhythm has to have come round three times" {
  expect doubt(steady(90, 60, count: 36), :rhythm(Ratio(3, 2))) is none
  expect doubt(steady(90, 60, count: 35), :rhythm(Ratio(3, 2))) == :too_short
}

expect doubt(steady(60, 60), :rhythm(Ratio(4, 4))) == :same_pace

test "an empty record bears nothing out, and nor do moons that stand still" {
  proposed: Bond = each(:horseshoe, :tadpole(:ahead), :rhythm(Ratio(2, 1)))
  expect doubt([], proposed) == :too_short
  expect doubt(steady(0, 0), proposed) == :too_short
}
