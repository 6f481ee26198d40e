// Halving a list again and again makes a binary tree of its items. With a summary of each node's
// items, one test can rule them all out.

// The items from `start` up to `end`. Lists of the same size have the same nodes.
pub type Node { start: Size, end: Size }

fn Node.is_leaf(self) -> Bool { @end - @start == 1 }
fn Node.middle(self) -> Size { (@start + @end) / 2 }

fn Node.halves(self) -> (Node, Node) {
  (Node { start: @start, end: @middle() }, Node { start: @middle(), end: @end })
}

// The summary of each node of two or more items, at the index where it's halved. To save memory,
// that of a single item is worked out whenever it's needed.
pub type Tree<S> { summaries: List<S> }

// `of_item` sums up the item at an index, and `merge` sums up two summaries in one.
pub fn of<S: Copy + Owned>(size: Size, of_item: fn(Int) -> S, merge: fn(S, S) -> S) -> Tree<S> {
  if size == 0 { return Tree { summaries: [] } }
  var tree = Tree { summaries: List.filled(size, of_item(0)) }
  _ = tree.summarize(Node { start: 0, end: size }, of_item, merge)
  tree
}

// Records the summaries of a node and of all those below it, and returns the first.
fn Tree.summarize<S: Copy + Owned>(
  edit self,
  node: Node,
  of_item: fn(Int) -> S,
  merge: fn(S, S) -> S,
) -> S {
  if node.is_leaf() { return of_item(node.start) }
  (left, right) = node.halves()
  summary = merge(@summarize(left, of_item, merge), @summarize(right, of_item, merge))
  @summaries[node.middle()] = summary
  summary
}

// Takes the same `of_item` that the tree was made with.
pub fn Tree.at<S: Copy + Owned>(self, node: Node, of_item: fn(Int) -> S) -> S {
  if node.is_leaf() { of_item(node.start) } else { @summaries[node.middle()] }
}

// Returns each item whose own node passes `may_fit`, as do all the nodes above it.
pub fn matching<T: Copy + Owned>(items: [T], may_fit: fn(Node) -> Bool) -> List<T> {
  var found = List<T>()
  if items.size > 0 {
    collect(items, Node { start: 0, end: items.size }, edit found, may_fit)
  }

  found
}

fn collect<T: Copy + Owned>(
  items: [T],
  node: Node,
  edit found: List<T>,
  may_fit: fn(Node) -> Bool,
) {
  if not may_fit(node) { return }
  if node.is_leaf() { return found.push(items[node.start]) }
  (left, right) = node.halves()
  collect(items, left, edit found, may_fit)
  collect(items, right, edit found, may_fit)
}
