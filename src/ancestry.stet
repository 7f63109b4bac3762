// Finds the entries that the register makes their own ancestors. Boys were often named after a
// grandfather, so this is what fusing the two looks like.
import graph
import ./farm { Entry, Farm, Role }

// Entries have the same number if each is an ancestor of the other.
pub type Loops { number_by_id: Map<Text, Size> }

pub fn Loops.new(farm: Farm) -> Loops {
  var edges = List<(Text, Text)>()
  for id, entry in farm.entries {
    for role in Role.all {
      if entry.parent_id(role) is some(parent_id) { edges.push((id, parent_id)) }
    }
  }

  var number_by_id = Map<Text, Size>()
  for number, ids in graph.strongly_connected_components(farm.entries.keys(), edges) {
    for id in ids { number_by_id[id] = number }
  }

  Loops { number_by_id }
}

// Whether a loop runs through this link, since the parent is the child or one of its descendants.
pub fn Loops.has_link(self, child: Entry, parent: Entry) -> Bool {
  @number_by_id[child.id] == @number_by_id[parent.id]
}
