import origins { Tree }
import ./helpers { Run }

test "each use of a merge comes from its parts, and a larger merge from more" {
  var run = Run.new("code(a b c)")
  merge = Tree<Text>.merged([run.node("a"), run.node("b")], "itself")
  var twin = Tree.copy_of(merge)
  twin.value = "twin"
  uses: List<Tree<Text>> = [
    Tree.kept(merge, "token"),
    twin,
    merge,
    Tree.merged([merge, run.node("c")], "larger"),
  ]
  run.record("highlight", Tree.kept(run.tree, "code", uses))
  expect run.origin(each("token", "twin", "itself")) == "a, b" and run.origin("larger") == "a, b, c"
  expect run.fate("a") == "token, twin, itself, larger" and run.fate("c") == "larger"
}
