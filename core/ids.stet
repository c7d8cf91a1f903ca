// How nodes and passes are named, and what's refused.

// All of a history's ids share one copy of its name, so storing it or testing it for equality costs
// the same however long it is. Ordering or hashing it reads it all.
pub type HistoryName = Frozen<Text>

// A node of one of a history's trees. Tree 0 is the original, and tree n is the output of pass n.
// The position counts from 0 in document order, so it's the node's index in `Tree.nodes`.
pub data Id { tree: Int, position: Int, history: HistoryName }

Id is Shown {
  fn text(self) -> Text { "{@numbers()} in \"{@history}\"" }
}

fn Id.numbers(self) -> Text { "node {@position} of tree {@tree}" }

// Each history numbers its passes from 1, which tells two runs of the same pass apart.
pub data Pass { number: Int, name: Text, history: HistoryName }

pub type Problem =
  | not_recorded
  | other_history(Id)
  | unknown_node(Id)
  | not_in_latest_tree(Id)
  | squashed_away(Id)
  | unknown_passes(first: Int, last: Int)
  | repeated_name(HistoryName)

Problem is Shown {
  fn text(self) -> Text {
    match self {
      :not_recorded => "the node has no id until its pass is recorded"
      :other_history(id) => "{id.numbers()} belongs to another history, \"{id.history}\""
      :unknown_node(id) => "the history has no {id}"
      :not_in_latest_tree(id) => "a pass can only build on the latest tree, and not on {id}"
      :squashed_away(id) => "{id} was between passes that have been squashed"
      :unknown_passes(first, last) => "the history has no passes {first} to {last}"
      :repeated_name(name) => "the pass would include a second history called \"{name}\""
    }
  }
}
