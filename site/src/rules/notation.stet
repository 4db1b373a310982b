// Short ways to write the nodes of an outline in code, for the sample and for tests.
import ./floor { Aisle, Place }
import ./outline { Node }
import ./situation { Name, Percent }
import ./steps { Branch, Chore, ChoreSeconds, Condition, Sensor, TimeLimit, Tries }

pub fn when(sensor: Sensor, percent: Percent = 25) -> Node {
  Node { id: 0, step: :check(Condition { sensor, percent }) }
}

pub fn drive(place: Place, aisle: Aisle = :main) -> Node {
  Node { id: 0, step: :act(:drive(place, aisle)) }
}

pub fn chore(kind: Chore, seconds: ChoreSeconds) -> Node {
  Node { id: 0, step: :act(:chore(kind, seconds)) }
}

pub fn sequence(take name: Name, take children: List<Node>, rechecks: Bool = false) -> Node {
  Node { id: 0, step: :branch(Branch { flow: :sequence, name, rechecks }), children }
}

pub fn fallback(take name: Name, take children: List<Node>, rechecks: Bool = false) -> Node {
  Node { id: 0, step: :branch(Branch { flow: :fallback, name, rechecks }), children }
}

pub fn retry(take name: Name, tries: Tries, take children: List<Node>) -> Node {
  Node { id: 0, step: :branch(Branch { flow: :retry, name, tries }), children }
}

pub fn within(limit: TimeLimit, take node: Node) -> Node {
  :branch(branch) = node.step else panic("only a branch has a time limit")
  Node { ..node, step: :branch(Branch { ..branch, limit }) }
}
