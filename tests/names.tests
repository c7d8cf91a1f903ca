import origins { Tree }
import ./helpers { Run }

test "a node from another history is refused, though its numbers fit" {
  var main = Run.new("doc(title include)")
  part = Run.new("doc(link)")
  output = Tree<Text>.kept(main.tree, "doc", [main.node("title"), part.node("link")])
  expect main.record("include", output) fails _
  expect main.history.pass_count() == 0
}
