// Puts the invoices in the order that they need her attention.
import time { Date }
import ../chase { Reminder }
import ../reading/letter { Letter }
import ../review/undoing { standing_deadline }
import ./account { Account }

pub type State = chase_now(missed: Date?) | waiting(Date) | paid

// Ids rise in the order that their invoices were added.
pub data Line { id: Int, state: State }

pub fn deadline_of(reminders: [Reminder]) -> Date? {
  standing_deadline(reminders.map(reminder => Letter(reminder.text, reminder.sent)))?.due
}

pub fn state_of(account: Account, deadline: Date?, today: Date) -> State {
  claim (result == :paid) == (account.owed() is some(owed) and owed.sum == 0)
  claim match result {
    :chase_now(missed) => missed == deadline and not (deadline is some(due) and due >= today)
    :waiting(due) => deadline == due and due >= today
    :paid => true
  }

  if account.is_paid() { return :paid }
  if deadline is some(due) and due >= today { :waiting(due) } else { :chase_now(deadline) }
}

pub fn in_order(lines: [Line]) -> List<Line> {
  claim is_permutation(result, lines)
  claim every at in 1..result.size { may_precede(result[at - 1], result[at]) }

  lines.sorted_by(line => (rank(line.state), line.id))
}

fn rank(state: State) -> (Int, Int) {
  match state {
    :chase_now(some(missed)) => (0, missed.day_number())
    :chase_now(none) => (1, 0)
    :waiting(due) => (2, due.day_number())
    :paid => (3, 0)
  }
}

spec fn may_precede(upper: Line, lower: Line) -> Bool {
  if upper.state == lower.state { return upper.id <= lower.id }
  match (upper.state, lower.state) {
    (:chase_now(some(one)), :chase_now(some(other))) => one < other
    (:chase_now(some(_)), :chase_now(none)) => true
    (:chase_now(_), :waiting(_)) => true
    (:waiting(one), :waiting(other)) => one < other
    else => lower.state == :paid
  }
}
