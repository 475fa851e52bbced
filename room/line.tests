type Id = Int where 0 <= it < 8
type Step = join(Id) | leave(Id) | pop_first

test "a line agrees with a plain list" (steps: List<Step>) {
  var line = Line {}, model = List<Visitor>()
  for step in steps {
    match step {
      :join(id) => {
        if not line.has(Visitor(id)) { line.join(Visitor(id)) }
        model.push_unique(Visitor(id))
      }
      :leave(id) => {
        line.leave(Visitor(id))
        model.retain(visitor => visitor != Visitor(id))
      }
      :pop_first => {
        expect line.pop_first() == model.first()
        if not model.is_empty() { _ = model.remove(0) }
      }
    }

    expect line.visitors() == model and line.size() == model.size
    for id in 0..8 { expect line.ahead_of(Visitor(id)) == model.find(Visitor(id)) }
  }
}

test "those who left don't use up memory, even behind someone who stays" {
  var line = Line.of([Visitor(0)])
  for id in 1..1000 {
    line.join(Visitor(id))
    line.leave(Visitor(id))
    expect line.slots.size <= 4
  }

  expect line.visitors() == [Visitor(0)]
}
