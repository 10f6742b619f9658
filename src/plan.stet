// When to change sails on one angle, as the wind rises a knot at a time.
import parallel
import ./balance { Unsolved }
import ./boat { Boat }
import ./cell { Menu, Unsailable }
import ./forces { Course }
import ./polar { Angle }
import ./rig { Rig }
import ./schedule { Slack }

pub type Knots = Int where 0 <= it <= 100

// Every whole knot of true wind from `first` to `last`.
pub data Range { first: Knots, last: Knots } where first <= last

pub Range is Shown {
  fn text(self) -> Text { "{@first}-{@last}" }
}

pub Range is FromText {
  misfit =
    "must be two whole numbers from 0 to 100, the first no greater than the second, as in 4-40"

  fn read(text: Str) -> Range? {
    (low, high) = text.cut('-')
    first = try Knots.of(try low.parse_digits(10))
    last = try Knots.of(try (try high).parse_digits(10))
    if first <= last { Range { first, last } } else { none }
  }
}

// There's a plan for each angle that's printed.
pub data Changes { slack: Slack, plans: List<Plan> }
pub data Plan { angle: Angle, rows: List<Row> }
pub data Row { from: Int, to: Int, advice: Advice }

// `hold` is the last wind in which the rig may stay up. `loss` is the most knots that it gives up
// in any wind of its row.
pub type Advice =
  | carry(rig: Rig, hold: Int, loss: F64)
  | unsolved(Unsolved)
  | unsailable(Unsailable)

pub fn solve(boat: Boat, angle: Angle, range: Range, slack: Slack) -> Plan {
  menus = parallel.filled_by(range.last - range.first + 1, at => {
    cell.menu(boat, Course { wind: F64(range.first + at), angle: F64(angle) })
  })

  Plan { angle, rows: rows(menus, range.first, slack) }
}

// The menus are for the winds from `first` up.
fn rows(menus: [Menu], first: Knots, slack: Slack) -> List<Row> {
  picks = schedule.pick(menus, slack)
  var found = List<Row>(), from = 0
  while from < menus.size {
    var to = from
    while to + 1 < menus.size and shares_row(menus, picks, from, to + 1) { to += 1 }
    advice: Advice = match menus[from].cell {
      :sailing(_) => {
        rig = picks[from] else panic("there's a pick wherever she sails")
        :carry(rig, first + hold(menus, to, rig), worst_loss(menus[from..to + 1], rig))
      }
      :unsolved(reason) => :unsolved(reason)
      :unsailable(reason) => :unsailable(reason)
    }

    found.push(Row { from: first + from, to: first + to, advice })
    from = to + 1
  }

  found
}

// Two winds have the same rig, or else the same reason for having none.
fn shares_row(menus: [Menu], picks: [Rig?], one: Int, other: Int) -> Bool {
  picks[one] == picks[other] and (picks[one] is not none or menus[one].cell == menus[other].cell)
}

// Goes up from the menu at `to`. It stops at an unsolved cell too, since that has no choices.
fn hold(menus: [Menu], to: Int, rig: Rig) -> Int {
  var last = to
  while last + 1 < menus.size and menus[last + 1].loss(rig) is not none { last += 1 }
  last
}

fn worst_loss(menus: [Menu], rig: Rig) -> F64 {
  var worst: F64 = 0.0
  for menu in menus {
    worst = max(worst, menu.loss(rig) else panic("a pick is on its menu"))
  }

  worst
}
