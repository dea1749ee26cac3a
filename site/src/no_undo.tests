// A fully faded fragment never returns. No claim stops breakfast.stet from assigning an earlier
// sitting, so these find every control on the page, whatever it's called, and press it.
import test_tabs { BrowserTab, css }
import ./kept_samples { at_tuesday, week_key }
import ./visits { fragment, open_dream, open_week, wandering }

with test_tabs

const controls =
  ":is(button, a[href], input, summary, [role=button], [role=menuitem]):not(.fragment, :disabled)"

// A selector for each control that shows under `parent`, by its place in the document.
fn controls_in(tab: BrowserTab, parent: Str = "body") -> List<Text> {
  var found = List<Text>()
  with_controls = ":is({controls}, :has({controls}))"
  for nth in 1..=tab.count(css("{parent} > {with_controls}")) {
    child = "{parent} > :nth-child({nth} of {with_controls})"
    if tab.count(css("{child}{controls}")) == 0 {
      found.append(controls_in(tab, child))
    } else if tab.is_visible(css(child)) {
      found.push(css(child))
    }
  }

  found
}

// The screen writes a fading fragment as "[owl, vividness 5]", and a told one as "[owl, told]".
fn in_the_web(tab: BrowserTab) -> List<Text> {
  buttons = tab.screen().split('[').list().map(rest => Text(rest.cut(']').0))
  buttons
    .filter(name => name.contains(", vividness") or name.contains(", told"))
    .map(name => Text(name.cut(',').0))
}

fn sentences_said(tab: BrowserTab) -> Int {
  tab.count(css(".fragment[aria-label*=', told'], .told li"))
}

// A page that has got to some point of dream 7 without a reload, so that it could remember the way.
data Visit { tab: BrowserTab, faded: List<Text>, said: Int, has_shut_eyes: Bool }

fn visit(steps: [Text], browser: Str) -> Visit {
  tab = open_dream(browser: browser)
  tab.set_frame_rate(1)
  on_waking = in_the_web(tab)
  var left = copy on_waking
  for step in steps {
    tab.click(step)
    if tab.count(css(".web")) == 1 { left = in_the_web(tab) }
  }

  faded = on_waking.filter(name => not left.has(name))
  Visit { tab, faded, said: sentences_said(tab), has_shut_eyes: steps.has("Shut your eyes") }
}

fn Visit.expect_nothing_undone(self) {
  expect @faded.has("gramophone")
  expect in_the_web(@tab).filter(name => @faded.has(name)) == []
  expect sentences_said(@tab) >= @said
  if @has_shut_eyes { expect @tab.is_disabled("Shut your eyes") }
}

// This follows a press into what it opens, such as a dialog that asks whether you're sure.
fn press_each(steps: [Text], presses: [Text], browser: Str) {
  here = visit(steps, browser)
  tab = here.tab
  var earlier = List<Text>()
  for control in presses {
    earlier = controls_in(tab).map(it => tab.name_of(it))
    tab.click(control)
    if tab.address() != "/?dream=7" { tab.back() }
    here.expect_nothing_undone()
  }

  // This is the one button that's meant to start a dream over.
  allowed = if tab.count(css(".ending")) == 1 { "Tell it again" } else { "" }
  opened =
    controls_in(tab).filter(it => not earlier.has(tab.name_of(it)) and tab.name_of(it) != allowed)
  tab.close()
  if presses.size == 2 { return }
  for i, control in opened { press_each(steps, presses + [control], "{browser}-{i}") }
}

// These end after a sentence, at her guess, after each answer, after shutting your eyes, and when
// there's no more to tell.
fn steps_to(point: Int) -> List<Text> {
  to_her_guess = ["owl", "elephant", "tortoise"].map(fragment)
  match point {
    0 => [fragment("owl")]
    1 => to_her_guess
    2 => to_her_guess + ["Yes, that’s it"]
    3 => to_her_guess + ["No"]
    4 => to_her_guess + ["Shut your eyes"]
    else => wandering.map(fragment) + ["No"]
  }
}

test "no button brings back what has faded, unsays a sentence or lets you shut your eyes again" {
  set_time_limit(5m)
  press_each(steps_to(each(0..6)), [], "browser")
}

test "nor does pressing what's been told or lost, or a key that often undoes" {
  set_time_limit(2m)
  here = visit(steps_to(2), "browser")
  for label in ["car horn", "tortoise", "orange", "something round"] {
    here.tab.double_click(fragment(label))
    here.expect_nothing_undone()
  }

  for key in ["ctrl+z", "meta+z", "backspace", "delete", "escape", "u", "z"] {
    here.tab.press(key)
    here.expect_nothing_undone()
  }
}

// This follows a press twice more, which reaches a morning that's being reread in the diary.
fn press_each_in_week(presses: [Text], browser: Str) {
  tab = open_week(kept: at_tuesday, browser: browser)
  tab.click(fragment("snowman"))

  var earlier = List<Text>()
  for control in presses {
    earlier = controls_in(tab).map(it => tab.name_of(it))
    tab.click(control)
    if tab.address() != "/?week=7" { tab.back() }
  }

  closed_monday = at_tuesday.cut_text("]]").0
  expect tab.stored(:local, week_key)?.starts_with("{closed_monday}]") == true
  expect not tab.has_text(css(".day, main .when"), "Monday")
  opened = controls_in(tab).filter(it => not earlier.has(tab.name_of(it)))
  tab.close()
  if presses.size == 3 { return }
  for i, control in opened { press_each_in_week(presses + [control], "{browser}-{i}") }
}

test "no button at Tuesday's table changes or reopens Monday" {
  set_time_limit(5m)
  press_each_in_week([], "browser")
}
