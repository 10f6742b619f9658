// When to change sails on one angle, as the wind rises a knot at a time.
import parallel
import ./solver/balance { Unsolved }
import ./boat { Boat }
import ./cell { Menu, Unsailable }
import ./forces { Course }
import ./polar { Angle }
import ./rig { Rig }
import ./schedule { Slack }

pub type Knots = Int where 0 <= it <= 100

// Every whole knot of true wind from `first` to `last`.
pub data Range { first: Knots, last: Knots } where first <= last

pub Range is Shown {
  fn text(self) -> Text { "{@first}-{@last}" }
}

pub Range is FromText {
  misfit =
    "must be two whole numbers from 0 to 100, the first no greater than the second, as in 4-40"

  fn read(text: Str) -> Range? {
    (low, high) = text.cut('-')
    first = try Knots.of(try low.parse_digits(10))
    last = try Knots.of(try (try high).parse_digits(10))
    if first <= last { Range { first, last } } else { none }
  }
}

// There's a plan for each angle that's printed.
pub data Changes { slack: Slack, plans: List<Plan> }
pub data Plan { angle: Angle, rows: List<Row> }
pub data Row { from: Int, to: Int, advice: Advice }

// `hold` is the last wind in which the rig may stay up. `loss` is the most knots that it gives up
// in any wind of its row.
pub type Advice =
  | carry(rig: Rig, hold: Int, loss: F64)
  | unsolved(Unsolved)
  | unsailable(Unsailable)

spec fn Row.rig(self) -> Rig? {
  if @advice is :carry(rig, _, _) { rig } else { none }
}

spec fn course(angle: Angle, wind: Int) -> Course { Course { wind: F64(wind), angle: F64(angle) } }

// Each row starts a knot above the one before, so every wind from `first` to `last` is in just one.
spec fn cover(rows: [Row], first: Int, last: Int) -> Bool {
  if rows.size == 0 { return last == first - 1 }
  rows[0].from == first
    and rows[rows.size - 1].to == last
    and (every row in rows { first <= row.from <= row.to <= last })
    and every at in 1..rows.size { rows[at].from == rows[at - 1].to + 1 }
}

// Counts the changes of combination from one row to the next.
spec fn swaps_in(rows: [Row]) -> Int {
  if rows.size < 2 { return 0 }
  last = rows.size - 1
  swaps_in(rows[..last]) + schedule.swaps_between(rows[last - 1].rig(), rows[last].rig())
}

pub fn solve(boat: Boat, angle: Angle, range: Range, slack: Slack) -> Plan {
  claim result.angle == angle and cover(result.rows, range.first, range.last)

  // She's never told that she may keep up sails that she can't carry, in any wind up to the hold.
  claim every row in result.rows {
    if row.advice is :carry(rig, hold, _) {
      row.to <= hold <= range.last and every wind in row.from..hold + 1 {
        any choice in cell.menu(boat, course(angle, wind)).choices {
          choice.rig == rig and cell.is_safe(boat, course(angle, wind), choice)
        }
      }
    }
  }

  // The hold goes on while the rig is one of the choices, and no further.
  claim every row in result.rows {
    if row.advice is :carry(rig, hold, _) {
      (every wind in row.from..hold + 1 { offers(cell.menu(boat, course(angle, wind)), rig) })
        and if hold < range.last { not offers(cell.menu(boat, course(angle, hold + 1)), rig) }
    }
  }

  // A row has a choice wherever she sails, and that never costs more than the slack.
  claim every row in result.rows {
    every wind in row.from..row.to + 1 {
      schedule.may_pick(cell.menu(boat, course(angle, wind)), slack, row.rig())
    }
  }

  // No plan within the slack has fewer changes of combination.
  claim every rival: List<Rig?> {
    if rival.size == range.last - range.first + 1 and every at in 0..rival.size {
      schedule.may_pick(cell.menu(boat, course(angle, range.first + at)), slack, rival[at])
    } {
      swaps_in(result.rows) <= schedule.swaps_in(rival)
    }
  }

  menus = parallel.filled_by(range.last - range.first + 1, at => {
    cell.menu(boat, Course { wind: F64(range.first + at), angle: F64(angle) })
  })

  Plan { angle, rows: rows(menus, range.first, slack) }
}

spec fn offers(menu: Menu, rig: Rig) -> Bool {
  menu.cell is :sailing(_) and any choice in menu.choices { choice.rig == rig }
}

spec fn Row.is_sound(self, menus: [Menu], first: Int, slack: Slack) -> Bool {
  first <= @from <= @to < first + menus.size
    and (every at in @from - first..@to - first + 1 { schedule.may_pick(menus[at], slack, @rig()) })
    and if @advice is :carry(rig, hold, _) { is_hold(menus, @to - first, rig, hold - first) }
}

spec fn is_hold(menus: [Menu], to: Int, rig: Rig, last: Int) -> Bool {
  0 <= to <= last < menus.size
    and (every at in to + 1..last + 1 { offers(menus[at], rig) })
    and if last + 1 < menus.size { not offers(menus[last + 1], rig) }
}

// The menus are for the winds from `first` up.
fn rows(menus: [Menu], first: Knots, slack: Slack) -> List<Row> {
  claim cover(result, first, first + menus.size - 1)
  claim every row in result { row.is_sound(menus, first, slack) }
  claim every rival: List<Rig?> {
    if schedule.fits(menus, slack, rival) { swaps_in(result) <= schedule.swaps_in(rival) }
  }

  picks = schedule.pick(menus, slack)
  var found = List<Row>(), from = 0
  while from < menus.size {
    invariant 0 <= from <= menus.size and cover(found, first, first + from - 1)
    invariant if found.last() is some(below) {
      below.rig() == picks[from - 1]
        and swaps_in(found) + schedule.swaps_in(picks[from - 1..]) == schedule.swaps_in(picks)
    }

    to = end_of_row(menus, picks, from)
    advice: Advice = match menus[from].cell {
      :sailing(_) => {
        rig = picks[from] else panic("there's a pick wherever she sails")
        :carry(rig, first + hold(menus, to, rig), worst_loss(menus[from..to + 1], rig))
      }
      :unsolved(reason) => :unsolved(reason)
      :unsailable(reason) => :unsailable(reason)
    }

    found.push(Row { from: first + from, to: first + to, advice })
    from = to + 1
  }

  found
}

// The winds of a row have the same rig, or else the same reason for having none.
fn end_of_row(menus: [Menu], picks: [Rig?], from: Size) -> Size {
  require from < menus.size, picks.size == menus.size
  claim from <= result < menus.size
  claim every at in from..result + 1 { picks[at] == picks[from] }
  claim schedule.swaps_in(picks[result..]) == schedule.swaps_in(picks[from..])

  var to = from
  while to + 1 < menus.size and picks[to + 1] == picks[from] {
    if picks[from] is none and menus[to + 1].cell != menus[from].cell { break }
    to += 1
  }

  to
}

// Goes up from the menu at `to`. It stops at an unsolved cell too, since that has no choices.
fn hold(menus: [Menu], to: Int, rig: Rig) -> Int {
  require 0 <= to < menus.size
  claim is_hold(menus, to, rig, result)

  var last = to
  while last + 1 < menus.size and menus[last + 1].loss(rig) is not none { last += 1 }
  last
}

fn worst_loss(menus: [Menu], rig: Rig) -> F64 {
  var worst: F64 = 0.0
  for menu in menus {
    worst = max(worst, menu.loss(rig) else panic("a pick is on its menu"))
  }

  worst
}
