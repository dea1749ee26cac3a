// These read the canvas back. In dream 7 the orange is at spot 4, the lighthouse at 7, the owl at
// 8, the elephant at 11, the tortoise at 14, the gramophone at 18 and the bridge at 20.
import test_tabs { BrowserTab, TestColor, css, wait }
import vectors { vec2 }
import ./pixels { color_at, color_at_spot, layout_in, ring }
import ./visits { at_her_fountain, fragment, open_dream, tell_all }

with test_tabs

test "a ring has a dash for each point of vividness, and shows what a choice would add" {
  tab = open_dream()
  wait(2s)
  expect [ring(tab, 11), ring(tab, 14), ring(tab, 18)] == ["####...", "####...", "#......"]
  tab.hover(fragment("owl"))
  wait(500ms)
  expect [ring(tab, 11), ring(tab, 14)] == ["####++.", "####..."]
  tell_all(tab, ["owl"])
  wait(3s)
  expect [ring(tab, 11), ring(tab, 14)] == ["######.", "###...."]

  // The next preview starts from where things stand now.
  tab.hover(fragment("elephant"))
  wait(500ms)
  expect ring(tab, 14) == "###++.."
}

// How much of a line across the upper half of a fragment is pale. That's above a gap's outline.
fn pale_points(tab: BrowserTab, spot: Spot) -> Int {
  layout = layout_in(tab)
  points = List.filled_by(40, i => vec2(0.03 * F64(i - 20), -0.35) * layout.radius)
  points.map(point => color_at(tab, layout.centers[spot] + point)).count(color => color.g > 70)
}

test "a gap shows nothing of what was in it, even when an associate is told" {
  set_time_limit(2m)
  tab = open_dream()
  wait(2s)
  expect pale_points(tab, 18) > 0
  tell_all(tab, ["owl", "elephant", "candle"])
  tab.click("No")
  wait(3s)
  expect pale_points(tab, 18) == 0 and ring(tab, 18) == "......."
}

test "her guess doesn't give away the path to the fragment that would slip in with it" {
  set_time_limit(2m)
  tab = open_dream()
  tell_all(tab, ["owl", "elephant", "tortoise"])
  wait(2s)
  expect not is_thread_above_waiting_room(tab)
  tab.click("Yes, that’s it")
  wait(3s)
  expect is_thread_above_waiting_room(tab)
}

// The waiting room comes to spot 19. This looks along three lines, since a thread may be dashed.
fn is_thread_above_waiting_room(tab: BrowserTab) -> Bool {
  layout = layout_in(tab)
  points = List.filled_by(60, i => vec2(-0.7 - 0.025 * F64(i % 20), -0.9 - 0.08 * F64(i / 20)))
  points
    .map(point => color_at(tab, layout.centers[19] + point * layout.radius))
    .any(color => color.r > 190)
}

fn is_crossed_out(tab: BrowserTab, spot: Spot) -> Bool {
  layout = layout_in(tab)
  arms = [vec2(-0.2, -0.2), vec2(0.2, -0.2), vec2(-0.2, 0.2), vec2(0.2, 0.2)]
  for arm in arms {
    if color_at(tab, layout.centers[spot] + arm * layout.radius).g < 170 { return false }
  }

  true
}

test "pointing at a choice crosses out just the fragments that it then loses" {
  set_time_limit(2m)
  tab = open_dream()

  // These are the sailor, the elephant, the gramophone, the theater, the ball of wool and the
  // island.
  spots: List<Spot> = [2, 11, 18, 21, 22, 23]
  wait(2s)
  expect not is_crossed_out(tab, 18)
  tab.hover(fragment("owl"))
  wait(500ms)
  expect spots.filter(spot => is_crossed_out(tab, spot)) == [18, 22, 23]
  tell_all(tab, ["owl"])
  expect spots.filter(spot => tab.count(css("#spot-{spot}[aria-label$='faded']")) == 1)
    == [18, 22, 23]
}

test "a tap's preview stays in the picture when the finger lifts" {
  tab = open_dream()
  tab.tap(fragment("owl"))
  wait(2s)
  expect ring(tab, 11) == "####++." and is_crossed_out(tab, 18)
}

// The bat is at 5, the bright door at 6, the balloon at 12 and the ball of wool at 20. Her ring
// would come to 15.
test "pointing at her guess or at Yes draws what agreeing does, but not her second fragment" {
  set_time_limit(2m)
  tab = at_her_fountain()
  spots: List<Spot> = [5, 6, 12, 15, 20]
  wait(3s)
  expect ring(tab, 12) == "#......" and not is_crossed_out(tab, 6)
  tab.hover(each(fragment("fountain"), "Yes, that’s it"))
  wait(500ms)
  expect spots.filter(spot => is_crossed_out(tab, spot)) == [6, 20]
  expect ring(tab, 12) == "#++...." and ring(tab, 15) == "......." and pale_points(tab, 15) == 0
  tab.click("Yes, that’s it")
  wait(3s)
  expect ring(tab, 12) == "###...." and ring(tab, 15) == "#####.."
  expect spots.filter(
    spot => tab.attribute(css("#spot-{spot}"), "aria-label")?.contains("faded") == true
  ) == [6, 20]
}

// The reddest that the canvas gets on a short line across the middle of the way between two spots.
fn thread_between(tab: BrowserTab, one: Spot, other: Spot) -> TestColor {
  layout = layout_in(tab)
  (from, to) = (layout.centers[one], layout.centers[other])
  across = (to - from).perpendicular().normalize_or_zero()
  colors = List.filled_by(17, i => color_at(tab, (from + to) / 2.0 + across * F64(i - 8)))
  colors.max_by(color => color.r) else panic("there are seventeen colors")
}

test "a thread is drawn just where there's a link, and turns gold once both ends are told" {
  tab = open_dream()
  tell_all(tab, ["owl"])
  wait(3s)
  (told, in_reach) = (thread_between(tab, 4, 8), thread_between(tab, 8, 11))
  expect told.r > 200 and told.b < 140
  expect in_reach.r > 200 and in_reach.b > 200
  expect thread_between(tab, 11, 14).r > 70

  // The balloon at 16 is the candle's associate, but isn't linked to the telephone at 9.
  expect thread_between(tab, 9, 16).r < 70
}

test "what's in reach is lit, and the heart is marked on the bridge" {
  tab = open_dream()
  wait(2s)
  spots: List<Spot> = [7, 8, 11, 14, 20]
  expect spots.filter(spot => color_at_spot(tab, ".web canvas", spot).b > 120) == [7, 8]

  layout = layout_in(tab)
  marked = spots.filter(spot => {
    color = color_at(tab, layout.centers[spot] + vec2(0.76, -0.76) * layout.radius)
    color.r > color.b + 100
  })

  expect marked == [20]
}

// Whether a green ring is spreading out from each of these spots just now.
fn ripples(tab: BrowserTab, spots: [Spot]) -> List<Bool> {
  layout = layout_in(tab)
  spots.map(spot => {
    ray = List.filled_by(
      20,
      i => layout.centers[spot] + vec2(1.1 + 0.04 * F64(i), 0.0) * layout.radius,
    )
    ray.any(point => color_at(tab, point).g > color_at(tab, point).r + 40)
  })
}

test "shutting your eyes draws the dashes that come back, and leaves her guess where it is" {
  set_time_limit(2m)
  tab = open_dream()
  tell_all(tab, ["owl", "elephant", "tortoise"])
  wait(4s)

  // The bridge lost a dash to the tortoise, the candle at 15 was refreshed, and her guess is at 18.
  expect [ring(tab, 20), ring(tab, 15)] == ["##.....", "#######"]
  guess = color_at_spot(tab, ".web canvas", 18)
  tab.click("Shut your eyes")
  wait(250ms)
  expect guess.r > guess.b and color_at_spot(tab, ".web canvas", 18) == guess
  wait(250ms)
  expect ripples(tab, [20, 15]) == [true, false]
  wait(2s)
  expect [ring(tab, 20), ring(tab, 15)] == ["###....", "#######"]
}
