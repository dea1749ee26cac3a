// What browsers keep of dream 7 and week 7, for the page tests to share.

pub const dream_key = "telling-7"
pub const week_key = "telling-week-7"

// Browsers hold texts like these, so a change that fails here would lose people's weeks.
const monday = `[{"tell":8},{"tell":11},{"tell":14},"accept",{"tell":20},"refuse",{"tell":19},`
  + `"refuse",{"tell":3},"refuse",{"tell":7},"refuse",{"tell":17},"refuse",{"tell":15},"refuse"]`

const tuesday = `[{"tell":8},{"tell":11},{"tell":10},{"tell":15},{"tell":19},"refuse",{"tell":23},`
  + `"refuse",{"tell":14},"refuse",{"tell":22},"refuse",{"tell":7},"refuse",{"tell":18},"refuse"]`

const wednesday = `[{"tell":3},{"tell":7},{"tell":11},{"tell":15},"refuse",{"tell":19},"refuse",`
  + `{"tell":20},"refuse",{"tell":23},"refuse",{"tell":10},"refuse",{"tell":18},"refuse"]`

const thursday = `[{"tell":6},{"tell":9},{"tell":12},"refuse",{"tell":2},{"tell":1},"refuse"]`

const friday = `[{"tell":4},{"tell":7},{"tell":10},{"tell":14},"refuse",{"tell":3},"refuse",`
  + `{"tell":6},"refuse"]`

// What's kept of week 7 once this many mornings are closed.
pub fn with_closed(count: Int) -> Text {
  mornings: List<Text> = [monday, tuesday, wednesday, thursday, friday]
  `{"closed":[` + mornings[..count].join(",") + `],"today":{"moves":[],"is_comparing":false}}`
}

pub const at_tuesday = with_closed(1)

// The same, with a move in the open morning that the page doesn't know.
pub fn with_unknown_move(closed: Int) -> Text {
  with_closed(closed).replace(`"moves":[]`, `"moves":["hum"]`)
}
