// Reads a printed plan back, and holds it to the rules in NOTES.md on its rows, its slack and the
// fewest changes. It calls none of the planner's code. A choice's speed is the cell of a boat that
// has no other sails or reefs.
import ./boat { Boat, Sail }
import ./cell
import ./fleet
import ./forces { Course }
import ./page

// `boat` already has her heel limit, and her sails that are ashore.
pub data Request { boat: Boat, angle: Int, first: Int, last: Int, slack: F64 }

pub fn expect_rules_kept(printed: Str, request: Request) {
  rows = page.section(printed, "SAIL CHANGES WITHIN {request.slack}%")
    .filter(row => row[0] == "{request.angle}°")
  var next = request.first, swaps = 0
  for at, row in rows {
    (from, to) = (whole(row[1]), whole(row[2]))
    expect from == next and from <= to
    next = to + 1

    if row[3] == "-" {
      for wind in from..=to { expect row[4..] == ["-", request.reason(wind)] }
    } else {
      request.expect_carried(row[5], from, to, whole(row[3]), row[4])
    }

    if at == 0 { continue }
    below = rows[at - 1]
    expect below[5] != row[5]
    if below[3] != "-" and row[3] != "-" and below[5].cut(' ').0 != row[5].cut(' ').0 { swaps += 1 }
  }

  expect next == request.last + 1
  expect swaps == request.fewest_swaps()
}

fn whole(text: Str) -> Int { text.to_int() else panic("not a whole number") }

fn Request.course(self, wind: Int) -> Course { Course { wind: F64(wind), angle: F64(@angle) } }

fn Request.speed(self, boat: Boat, wind: Int) -> F64? {
  :sailing(choice) = cell.solve(boat, @course(wind)) else return none
  choice.motion.speed
}

fn Request.reason(self, wind: Int) -> Text {
  match cell.solve(@boat, @course(wind)) {
    :sailing(_) => "she sails"
    :unsolved(reason) => "unsolved: {reason.explanation}"
    :unsailable(reason) => "unsailable: {reason.explanation}"
  }
}

fn Request.expect_carried(self, label: Str, from: Int, to: Int, hold: Int, loss: Str) {
  var dressed = fleet.with_only(@boat, [label.cut(' ').0])
  dressed.sails =
    page.read_label(@boat, label).map(((sail, size)) => Sail { ..sail, size, reefs: [] })

  expect to <= hold <= @last
  var worst: F64 = 0.0
  for wind in from..=hold {
    fastest = @speed(@boat, wind) else panic("a choice is held into a gap")
    speed = @speed(dressed, wind) else panic("a choice is held where it doesn't sail")
    if wind > to { continue }
    expect speed >= fastest * (1.0 - @slack / 100.0)
    worst = max(worst, fastest - speed)
  }

  expect loss == worst.to_fixed(2)
  expect hold == @last or @speed(@boat, hold + 1) is none or @speed(dressed, hold + 1) is none
}

// Putting each change off until no combination has been good enough all along makes the fewest.
fn Request.fewest_swaps(self) -> Int {
  names = @boat.combinations.map(combination => "{combination.name}")
  var lasting = copy names, swaps = 0
  for wind in @first..=@last {
    fastest = @speed(@boat, wind) else {
      lasting = copy names
      continue
    }

    good = names.filter(name => {
      @speed(fleet.with_only(@boat, [name]), wind) is some(speed)
        and speed >= fastest * (1.0 - @slack / 100.0)
    })

    lasting.retain(name => good.has(name))
    if lasting.is_empty() { (lasting, swaps) = (good, swaps + 1) }
  }

  swaps
}
