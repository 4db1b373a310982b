// All that an engineer makes: one outline, and the situations to try it in.
import json { Json }
import ./outline { Outline }
import ./situation { Situation }

pub const max_situations = 12

pub data Workspace { outline: Outline, situations: List<Situation> }
  where 1 <= situations.size <= max_situations, "must have 1 to 12 situations"

pub Workspace is Json

pub fn Workspace.first_changed_situation(self, before: Workspace) -> Int? {
  for index, situation in @situations {
    if before.situations.get(index) != situation { return index }
  }

  none
}

// Trees are compared, since the same tree can have its lines listed in several orders.
pub fn Workspace.differs_from(self, other: Workspace) -> Bool {
  @outline.root() != other.outline.root() or @situations != other.situations
}
