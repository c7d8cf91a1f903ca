// A tree's structure without its values. Nodes are named by their positions in document order.

import ./rows { Rows }

pub type Shape { parents: List<Int?>, children: Rows }

// Takes the number of children that each node has.
pub fn Shape.new(child_counts: [Size]) -> Shape {
  // A node is in `open` once for each child that it has yet to be given.
  var parents = List<Int?>(), open = List<Int>(), by_node = Rows.new()
  for node, count in child_counts {
    parent = open.pop()
    parents.push(parent)
    if parent is some(position) { by_node.push([position]) } else { by_node.push([]) }
    open.grow_by(count, node)
  }

  Shape { parents, children: by_node.inverted(child_counts.size) }
}

// Adds another tree after this one. Its root has no parent.
pub fn Shape.append(edit self, other: Shape) {
  start = @size()
  for node, parent in other.parents {
    @parents.push(parent.map(position => start + position))
    @children.push(other.children_of(node).map(child => start + child))
  }
}

pub fn Shape.size(self) -> Size { @parents.size }

pub fn Shape.parent_of(self, node: Int) -> Int? { @parents[node] }

pub fn Shape.children_of(self, node: Int) -> [Int] { @children.row(node) }
