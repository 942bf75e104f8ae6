fn Sequence.looks_balanced(self) -> Bool {
  node = @root else return true
  (left, right) = (node.left.size + 1, node.right.size + 1)
  left <= 3 * right
    and right <= 3 * left
    and node.left.looks_balanced()
    and node.right.looks_balanced()
}

// A step's number picks a position among those that are allowed.
type Step = insert(u16) | remove(u16)

test "it behaves like a List, and stays balanced" (steps: List<Step>) {
  var sequence = Sequence<Int>.new(), model = List<Int>()
  for item, step in steps {
    match step {
      :insert(pick) => {
        position = Int(pick) % (model.size + 1)
        sequence.insert(position, item)
        model.insert(position, item)
      }
      :remove(pick) => if not model.is_empty() {
        position = Int(pick) % model.size
        expect sequence.remove(position) == model.remove(position)
      }
    }

    expect List.filled_by(sequence.size, position => sequence.at(position)) == model
    expect sequence.looks_balanced()
  }
}

test "it stays balanced when every change is at the front, the middle or the back" {
  (inserts_at, removes_at) = (each(0, 50, 100), each(0, 50, 100))
  var sequence = Sequence<Int>.new()
  for item in 0..300 {
    sequence.insert(sequence.size * inserts_at / 100, item)
    expect sequence.looks_balanced()
  }

  while sequence.size > 0 {
    _ = sequence.remove((sequence.size - 1) * removes_at / 100)
    expect sequence.looks_balanced()
  }
}

test "a search finds where the items stop passing" {
  var sequence = Sequence<Int>.new()
  expect sequence.partition_point(_ => true) == 0
  for item in 0..20 { sequence.insert(item, item) }
  for limit in 0..=20 {
    expect sequence.partition_point(item => item < limit) == limit
  }
}

test "every slice has the items between its ends" {
  var sequence = Sequence<Int>.new()
  for item in 0..20 { sequence.insert(item, item) }
  for end in 0..=20 {
    for start in 0..=end {
      expect sequence.slice(start, end) == List.filled_by(end - start, i => start + i)
    }
  }
}
