type Few = Size where it < 5
type Step = record(Few, Few) | erase(Few, Few)

fn over(upper: DepositId, lower: DepositId) -> Link { Link { upper, lower } }

test "a circle is refused, with the records that it would close" {
  var diagram = Diagram.new()
  for link in [over(0, 1), over(2, 3), over(1, 2)] { diagram.record(link) }
  expect diagram.record(over(3, 0)) fails Circular { chain: [0, 1, 2, 3] }
  expect diagram.record(over(1, 0)) fails Circular { chain: [0, 1] }
  expect diagram.record(over(4, 4)) fails Circular { chain: [4] }
  expect diagram.records.size == 3
}

test "a circle through every deposit is refused" {
  var diagram = Diagram.new()
  for upper in 1..order.max_deposits { diagram.record(over(upper, upper - 1)) }
  expect diagram.record(over(0, 25)) fails Circular { .. }
}

test "erasing a mistake lets the opposite be recorded" {
  var diagram = Diagram.new()
  diagram.record(over(0, 1))
  diagram.record(over(0, 1))
  expect not diagram.erase(over(1, 0))
  expect diagram.erase(over(0, 1))
  diagram.record(over(1, 0))
  expect diagram.records == [over(1, 0)]
}

test "a record is refused just when the records could no longer be sorted" (steps: List<Step>) {
  var diagram = Diagram.new(), model = List<(Int, Int)>()
  for step in steps {
    match step {
      :record(upper, lower) => {
        var wanted = model
        wanted.push_unique((upper, lower))
        if graph.dependency_order([0, 1, 2, 3, 4], wanted) is :sorted(_) {
          diagram.record(over(upper, lower))
          model = wanted
        } else {
          expect diagram.record(over(upper, lower)) fails Circular { .. }
        }
      }
      :erase(upper, lower) => {
        _ = diagram.erase(over(upper, lower))
        model.retain(pair => pair != (upper, lower))
      }
    }

    expect diagram.records.map(link => (Int(link.upper), Int(link.lower))) == model
  }
}
