import ./activity { Rate }
import ./timing { whole_plan }

fn steady(rate: Rate, start: Int, end: Int) -> List<Rate> {
  List.filled_by(plan_minutes, minute => if start <= minute < end { rate } else { 0 })
}

const first_half = Span { start: 0, end: 10 }
const second_half = Span { start: 10, end: 20 }

test "a full partition keeps its old data and loses the new" {
  history = History(150, steady(10, 0, 20), steady(0, 0, 0))
  expect Ledger.at(history, first_half, 30, 5) == Ledger { stored: 100 }
  expect Ledger.at(history, second_half, 30, 5) == Ledger { stored: 50, lost: 50 }
  expect Ledger.at(history, second_half, 17, 5) == Ledger { stored: 50, lost: 20 }
  expect Ledger.at(history, second_half, 4, 5) == Ledger {}
  expect arrival(history, first_half, 5) is none
}

test "the oldest data leaves first, and is in flight for one light time" {
  history = History(150, steady(10, 0, 20), steady(20, 100, 200))
  expect Ledger.at(history, first_half, 106, 5) == Ledger { delivered: 20, in_flight: 80 }
  expect Ledger.at(history, second_half, 106, 5) == Ledger { in_flight: 20, stored: 30, lost: 50 }
  expect arrival(history, first_half, 5) == 110
  expect arrival(history, second_half, 5) == 113
}

test "sending makes room for the same minute's recording" {
  history = History(10, steady(10, 0, 20), steady(50, 0, 200))
  expect Ledger.at(history, whole_plan, 200, 5) == Ledger { delivered: 200 }
  expect arrival(history, whole_plan, 5) == 26
}

test "data that was all lost never arrives" {
  history = History(100, steady(10, 0, 20), steady(20, 100, 200))
  expect Ledger.at(history, second_half, 300, 5) == Ledger { lost: 100 }
  expect arrival(history, second_half, 5) is none
}
