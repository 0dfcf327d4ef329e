// The work that searches may still do. It's counted in steps and not in time, so that an answer is
// the same on any machine. A step is about one look at a comparison or a parameter.
//
// What's charged decides which answer a given budget gets, so changing a charge changes behavior.

// `left` may be below zero, since work is often charged for after it's done.
pub type Budget { pub readonly left: Int }

pub data OutOfBudget {}

pub fn Budget.new(steps: Int) -> Budget { Budget { left: steps } }

pub fn Budget.is_spent(self) -> Bool { @left <= 0 }

// For work that's finished whatever it costs. If that's too much, the next `spend` fails.
pub fn Budget.charge(edit self, steps: Int) { @left -= steps }

pub fn Budget.spend(edit self, steps: Int) fails OutOfBudget {
  @charge(steps)
  if @left < 0 { fail OutOfBudget {} }
}

// Gives the work a budget of its own, and charges this one for what it takes of that.
pub fn Budget.lend<R: Owned>(edit self, allowance: Int, work: fn(edit Budget) -> R) -> R {
  var share = Budget(allowance)
  answer = work(edit share)
  @charge(allowance - share.left)
  answer
}

// What a parameter's or a constraint's position takes in a list.
pub const bytes_per_position = 8

// About what a map's entry takes, if its key is this list. The 200 is for the entry itself, and the
// headers and spare room of its allocations.
pub fn bytes_to_remember(key: [Size]) -> Int { 200 + bytes_per_position * key.size }

test "the last step may be spent, and no more" {
  var budget = Budget(3)
  budget.spend(3)
  expect budget.is_spent()
  expect budget.spend(1) fails OutOfBudget {}
}

test "a loan costs what was taken, even if that's over the allowance" {
  var budget = Budget(100)
  taken = each(0, 4, 15)
  budget.lend(10, share => share.charge(taken))
  expect budget.left == 100 - taken
}
