// A cache of the lists of labels that a search has dealt with.

// To keep every long list would take quadratic memory, so the more that it has, the shorter a list
// has to be to join them.
pub type SeenLists { pub readonly lists: Set<List<Text>>, room: Int }

// `room` is the most labels that the first list can have.
pub fn SeenLists.new(room: Int) -> SeenLists { SeenLists { lists: Set(), room } }

pub fn SeenLists.has(self, labels: [Text]) -> Bool { @lists.has(labels) }

// Keeps the list, if there's room for it.
pub fn SeenLists.remember(edit self, take labels: List<Text>) {
  claim every seen in @lists { (old @lists).has(seen) or seen == old labels }

  if labels.size <= @room / (@lists.size + 1) { @lists.add(labels) }
}
