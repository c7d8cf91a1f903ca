import origins { Tree }
import ./helpers { Run }

fn after(input: Str, output: Str) -> Run {
  var run = Run.new(input)
  run.pass("edit", output)
  run
}

test "a new root comes from the old root" {
  expect after("a(b(c))", "X").origin("X") == "a (inferred)"
  expect after("a(b(c))", "X(=c)").origin("X") == "a (inferred)"
}

test "a node that's rebuilt around kept children comes from their lost parent" {
  run = after("doc(sum(x y) z)", "=doc(=z X(=y =x))")
  expect run.origin("X") == "sum (inferred)" and run.fate("sum") == "X"
  expect run.origin("x") == "x"
}

test "rebuilt nodes are matched level by level" {
  run = after("doc(p(q(x)))", "=doc(P(Q(=x)))")
  expect run.origin("P") == "p (inferred)" and run.origin("Q") == "q (inferred)"
}

test "a node that gathers the children of several lost parents comes from them all" {
  expect after("doc(p(x) q(y))", "=doc(X(=y =x))").origin("X") == "p, q (inferred)"
}

test "each piece of a node that was split comes from that node" {
  run = after("doc(body(sum(x y z)))", "=doc(BODY(OUTER(INNER(=x =y) =z)))")
  expect run.origin("INNER") == "sum (inferred)" and run.origin("OUTER") == "sum (inferred)"
  expect run.origin("BODY") == "body (inferred)"
}

test "a wrapper comes from what it wraps" {
  expect after("doc(x y z)", "=doc(X(=x =y) =z)").origin("X") == "x, y (inferred)"
  expect after("doc(x)", "X(=doc(=x))").origin("X") == "doc (inferred)"
}

test "an invented node doesn't hide the kept ones below it" {
  expect after("doc(p(x) q)", "=doc(X(+cast(=x)))").origin("X") == "p (inferred)"
}

test "a copy says nothing about its source's parent" {
  expect after("doc(let(x))", "=doc(+use(X(*x)))").origin("X") == "invented by edit (inferred)"
}

test "a parent that was only copied counts as lost" {
  expect after("doc(p(x))", "=doc(*p X(=x))").origin("X") == "p (inferred)"
}

test "an extra node comes from its parent" {
  run = after("doc(p(x))", "=doc(=p(=x X(Y)))")
  expect run.origin("X") == "p (inferred)" and run.origin("Y") == "p (inferred)"
}

test "what's inside an invented node is invented" {
  expect after("doc", "=doc(+menu(X(Y)))").origin("Y") == "invented by edit (inferred)"
}

test "a guess is still a guess after later passes" {
  var run = after("doc(p(x))", "=doc(X(=x))")
  run.pass("nothing", "=doc(=X(=x))")
  run.record("fold", Tree.merged([run.tree], "all"))
  expect run.origin("all") == "doc, p, x (inferred)"
}
