// A plain model of one order, written from SPEC.md and NOTES.md. It shares no code with the server.
// Days are counted from March 1, and the lines are numbered from 0.

pub const short_delay = 3
pub const quantity = 2
pub const promised_days = [3, 4, 8]

pub type LineIndex = Int where 0 <= it <= 2
type Days = Int where 0 <= it <= 12
type ShipUnits = Int where 1 <= it <= 2
type FewDays = Int where 1 <= it <= 3

pub type Step =
  | expect_in(LineIndex, Days)
  | pass(FewDays)
  | ship(LineIndex, ShipUnits)
  | cancel(LineIndex)
  | accept(LineIndex, is_stale: Bool)
  | tie(accessory: LineIndex, gift: LineIndex)
  | untie(LineIndex)

pub data ModelLine {
  // The promised day, and then each later one that the customer has agreed to.
  agreed: List<Int>,
  notices: List<Int> = [],
  is_asking: Bool = false,
  shipped: Int = 0,
  refunded: Int = 0,
  gift: Int? = none,
}

pub fn ModelLine.left(self) -> Int { quantity - @shipped - @refunded }
pub fn ModelLine.last_day(self) -> Int { @agreed[@agreed.size - 1] }

pub fn ModelLine.needs_answer(self) -> Bool {
  @is_asking and @left() > 0 and @asked() > @last_day()
}

fn ModelLine.asked(self) -> Int { @notices[@notices.size - 1] }

fn ModelLine.agree(edit self, day: Int) {
  if @left() > 0 and day > @last_day() { @agreed.push(day) }
}

pub data Model { today: Int, lines: List<ModelLine> }

pub fn new_model() -> Model {
  Model { today: 0, lines: promised_days.map(day => ModelLine { agreed: [day] }) }
}

pub fn Model.may_ship(self, at: Int) -> Bool {
  line = @lines[at]
  line.left() > 0 and if line.gift is some(gift) { @lines[gift].shipped > 0 } else { true }
}

// Returns whether the step is allowed.
pub fn Model.take_step(edit self, step: Step) -> Bool {
  match step {
    :expect_in(at, days) => @hear(at, @today + days)
    :pass(days) => {
      @today += days
      for at in 0..3 {
        if @lines[at].left() > 0 and @lines[at].last_day() < @today { @cancel(at) }
      }
    }
    :ship(at, units) => {
      if not @may_ship(at) or units > @lines[at].left() { return false }
      @lines[at].shipped += units
    }
    :cancel(at) => if @lines[at].left() == 0 { return false } else { @cancel(at) }
    :accept(at, is_stale) => return not is_stale and @accept(at)
    :tie(at, gift) => return @tie(at, gift)
    :untie(at) => if @lines[at].left() == 0 { return false } else { @lines[at].gift = none }
  }

  true
}

fn Model.hear(edit self, at: Int, day: Int) {
  edit line = @lines[at]
  if line.left() == 0 or (line.needs_answer() and line.asked() == day) { return }
  line.is_asking = day > line.last_day()
  if not line.is_asking { return }

  is_first = line.notices.is_empty() and line.agreed.size == 1
  line.notices.push(day)
  if is_first and day - line.agreed[0] <= short_delay { line.agree(day) }
}

fn Model.cancel(edit self, at: Int) {
  for other in 0..3 {
    if other == at or @lines[other].gift == some(at) {
      @lines[other].refunded += @lines[other].left()
    }
  }
}

fn Model.accept(edit self, at: Int) -> Bool {
  if @lines[at].left() == 0 { return false }
  if not @lines[at].needs_answer() { return true }

  day = @lines[at].asked()
  for other in 0..3 {
    if other == at or @lines[other].gift == some(at) { @lines[other].agree(day) }
  }

  true
}

fn Model.tie(edit self, at: Int, gift: Int) -> Bool {
  if at == gift or @lines[at].left() == 0 or @lines[gift].left() == 0 { return false }
  if @lines[gift].notices.is_empty() or @lines[gift].gift is not none { return false }
  if @lines.any(line => line.left() > 0 and line.gift == some(at)) { return false }

  day = @lines[gift].last_day()
  @lines[at].gift = gift
  @lines[at].agree(day)
  true
}
