import ./fixtures {
  along_the_creek, exactly_at, matched, ridge_and_creek, round_the_pond, walked, with_places,
}
import ./formats
import ./trials { try_wait, verdicts_of }

test "a visitor who's matched to the ridge never hears about the waterfall below" {
  matching = matched(ridge_and_creek(), [(152, 20), (166, 20), (180, 20), (194, 20)])
  expect verdicts_of(matching, each(0..5)).is_empty()
}

test "a waterfall under a bridge is announced on the creek, and not on the bridge" {
  trails = Park([
    fixtures.trail("Creek", [(0, 0), (200, 0)]),
    fixtures.trail("Ridge", [(103, -100), (103, 100)]),
  ])
  area = with_places(trails, [("Waterfall", 102, 0)])
  over = matched(area, List.filled_by(17, index => (103, 12 * index - 96)))
  under = matched(area, List.filled_by(17, index => (12 * index, 0)))
  expect verdicts_of(over, 0) == [] and verdicts_of(under, 0) == [:right]
}

test "a waterfall is announced if another trail shares its line, or only crosses it" {
  trails = each(
    "trail Creek: 0,0 150,0 400,0\ntrail Loop: 0,0 150,0 400,0 400,200",
    "trail Creek: 0,0 400,0\ntrail Loop: 400,200 400,0 0,0",
    "trail Creek: 0,0 400,0\ntrail Bridge: 100,-50 100,0 100,50",
  )
  area = formats.parse_park(trails + "\nplace Waterfall: 200,0")
  trial = try_wait(matched(area, fixtures.creek_stroll()), :readings(0))
  expect trial.announcements.map(said => said.verdict) == [:right] and trial.missed.is_empty()
}

test "a place is announced once for each visit" {
  lingering = along_the_creek([170, 180, 204, 214, 204, 180])
  returning = along_the_creek([180, 200, 220, 240, 260, 260, 240, 220, 200, 180])
  expect verdicts_of(lingering, 0) == [:right] and verdicts_of(returning, 0) == [:right, :right]
}

test "the visitor arrives within 20 m, and leaves beyond 45 m" {
  expect verdicts_of(exactly_at([9000, 2000]), 0) == [:right]
  expect verdicts_of(exactly_at([9000, 2001]), 0).is_empty()
  expect verdicts_of(exactly_at([0, 4500, 0]), 0) == [:right]
  expect verdicts_of(exactly_at([0, 4501, 0]), 0) == [:right, :right]
  expect verdicts_of(exactly_at([0, 4500]), 1) == [:right]
  expect verdicts_of(exactly_at([0, 4501]), 1) == [:late]
}

test "one reading that's far from a place is enough to end a visit" {
  matching = walked("0 180,-8; 300 380,-8; 600 180,-8", ridge_and_creek())
  expect verdicts_of(matching, 0) == [:right, :right]
}

test "going beyond 45 m between two readings is leaving" {
  expect verdicts_of(round_the_pond(), 0) == [:right, :right]
}

test "a stray reading doesn't repeat an announcement" {
  expect verdicts_of(matched(ridge_and_creek(), [(180, -8), (180, -90), (180, -8)]), 0) == [:right]
}
