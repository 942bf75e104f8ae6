// A list that can be read, searched, added to and removed from at any position in logarithmic time.
//
// It's a weight-balanced binary tree. The sizes that find a position also keep the balance, and
// each is stored in the parent, so that a walk down the tree only loads the nodes on its path.

pub type Sequence<T: Owned> { pub readonly size: Size, root: Box<Node<T>>? }
  claim @size == if @root is some(node) { node.left.size + 1 + node.right.size } else { 0 }

type Node<T: Owned> { left: Sequence<T>, item: T, right: Sequence<T> }

// One side may weigh this many times as much as the other, where a weight is a size plus one.
// 3 and 2 are the only whole numbers for which one rotation, single or double, always restores the
// balance (Hirai and Yamamoto, "Balancing weight-balanced trees", 2011).
const max_weight_ratio = 3
const double_rotation_ratio = 2

// The plain list that a Sequence stands for.
pub spec fn Sequence.items(self) -> [T] {
  claim result.size == @size

  node = @root else return []
  node.left.items() + [node.item] + node.right.items()
}

// At every node, neither side is too heavy for the other.
pub spec fn Sequence.is_balanced(self) -> Bool {
  node = @root else return true
  has_balanced_sides(node) and is_within_ratio(node.left.size, node.right.size)
}

// The most nodes on any path down the tree.
spec fn Sequence.height(self) -> Int {
  claim result >= 0

  node = @root else return 0
  1 + max(node.left.height(), node.right.height())
}

// Each level multiplies the weight by at least 4/3, so the height is at most 2.41 log2(size + 1).
pub proof fn height_is_logarithmic<T: Owned>(sequence: Sequence<T>) {
  require sequence.is_balanced()
  claim 4.power(sequence.height()) <= 3.power(sequence.height()) * (sequence.size + 1)

  if sequence.root is some(node) {
    height_is_logarithmic(node.left)
    height_is_logarithmic(node.right)
  }
}

pub fn Sequence.new() -> Sequence<T> {
  claim result.size == 0 and result.is_balanced()

  Sequence { size: 0, root: none }
}

pub fn Sequence.at(self, position: Int) -> read T {
  require 0 <= position < @size
  claim identical(result, @items()[position])

  node = @root else never
  if position < node.left.size { return node.left.at(position) }
  if position == node.left.size { return node.item }
  node.right.at(position - node.left.size - 1)
}

// Copies the items from `start` up to but not including `end`.
pub fn Sequence.slice<T: Owned + Copy>(self, start: Int, end: Int) -> List<T> {
  require 0 <= start <= end <= @size
  claim identical(result, @items()[start..end])

  var items = List<T>()
  @append_slice(start, end, edit items)
  items
}

fn Sequence.append_slice<T: Owned + Copy>(self, start: Int, end: Int, edit out: List<T>) {
  require 0 <= start <= end <= @size
  claim identical(out, old out + @items()[start..end])

  if start == end { return }
  node = @root else never
  middle = node.left.size
  if start < middle { node.left.append_slice(start, min(end, middle), edit out) }
  if start <= middle < end { out.push(node.item) }
  if end > middle + 1 {
    node.right.append_slice(max(start - middle - 1, 0), end - middle - 1, edit out)
  }
}

// Returns how many items pass a test, given that those all come before the ones that don't.
pub fn Sequence.partition_point(self, passes: fn(T) -> Bool) -> Size {
  claim result <= @size
  claim result == 0 or passes(@items()[result - 1])
  claim result == @size or not passes(@items()[result])

  node = @root else return 0
  if passes(node.item) {
    node.left.size + 1 + node.right.partition_point(passes)
  } else {
    node.left.partition_point(passes)
  }
}

pub fn Sequence.insert(edit self, position: Int, take item: T) {
  require 0 <= position <= @size
  spec before = (old self).items()
  claim identical(@items(), before[..position] + [item] + before[position..])
  claim if (old self).is_balanced() { @is_balanced() }

  if edit @root is some(node) {
    if position <= node.left.size {
      node.left.insert(position, item)
    } else {
      node.right.insert(position - node.left.size - 1, item)
    }

    rebalance(edit node)
  } else {
    @root = Box.of(Node { left: Sequence.new(), item, right: Sequence.new() })
  }

  @size += 1
}

pub fn Sequence.remove(edit self, position: Int) -> T {
  require 0 <= position < @size
  spec before = (old self).items()
  claim identical(result, before[position])
  claim identical(@items(), before.without(position))
  claim if (old self).is_balanced() { @is_balanced() }

  var node = @root.take() else never
  if node.right.size == 0 and position == node.left.size {
    Node { left, item, .. } = take node.value
    self = left
    return item
  }

  removed = if position < node.left.size {
    node.left.remove(position)
  } else if position > node.left.size {
    node.right.remove(position - node.left.size - 1)
  } else {
    successor = node.right.remove(0)
    replace(edit node.item, successor)
  }

  rebalance(edit node)
  self = rooted_at(node)
  removed
}

// Restores the balance after one side has gained or lost an item.
fn rebalance<T: Owned>(edit node: Box<Node<T>>) {
  claim identical(items_under(node), items_under(old node))
  claim if has_balanced_sides(old node)
      and is_nearly_within_ratio((old node).left.size, (old node).right.size) {
    has_balanced_sides(node) and is_within_ratio(node.left.size, node.right.size)
  }

  if node.right.weight() > max_weight_ratio * node.left.weight() {
    edit heavy = node.right.root else never
    if heavy.left.weight() >= double_rotation_ratio * heavy.right.weight() {
      rotate_right(edit heavy)
    }

    rotate_left(edit node)
  } else if node.left.weight() > max_weight_ratio * node.right.weight() {
    edit heavy = node.left.root else never
    if heavy.right.weight() >= double_rotation_ratio * heavy.left.weight() {
      rotate_left(edit heavy)
    }

    rotate_right(edit node)
  }
}

// Lifts the right child above its parent.
fn rotate_left<T: Owned>(edit node: Box<Node<T>>) {
  require node.right.size > 0
  claim identical(items_under(node), items_under(old node))

  var other = node.right.take_root()
  swap(edit node.right, edit other.left)
  swap(edit node, edit other)
  node.left = rooted_at(other)
}

// Lifts the left child above its parent.
fn rotate_right<T: Owned>(edit node: Box<Node<T>>) {
  require node.left.size > 0
  claim identical(items_under(node), items_under(old node))

  var other = node.left.take_root()
  swap(edit node.left, edit other.right)
  swap(edit node, edit other)
  node.right = rooted_at(other)
}

// Leaves the sequence empty.
fn Sequence.take_root(edit self) -> Box<Node<T>> {
  require @size > 0

  @size = 0
  @root.take() else never
}

fn rooted_at<T: Owned>(take node: Box<Node<T>>) -> Sequence<T> {
  size = Size.of(node.left.size + 1 + node.right.size) else panic("no memory holds that many nodes")
  Sequence { size, root: node }
}

fn Sequence.weight(self) -> Int { @size + 1 }

spec fn items_under<T: Owned>(node: Box<Node<T>>) -> [T] {
  node.left.items() + [node.item] + node.right.items()
}

spec fn has_balanced_sides<T: Owned>(node: Box<Node<T>>) -> Bool {
  node.left.is_balanced() and node.right.is_balanced()
}

// The 3 is written out, so that a change to `max_weight_ratio` can't loosen what's proved.
spec fn is_within_ratio(left: Int, right: Int) -> Bool {
  left + 1 <= 3 * (right + 1) and right + 1 <= 3 * (left + 1)
}

// The lighter side is at most one item short.
spec fn is_nearly_within_ratio(left: Int, right: Int) -> Bool {
  left + 1 <= 3 * (right + 2) and right + 1 <= 3 * (left + 2)
}
