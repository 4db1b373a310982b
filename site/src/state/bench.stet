// The workspace that's open, and its replays.
import storage
import ../rules/sample
import ../rules/trial { Trial }

live saved = storage.slot("workspace", sample.workspace())
var chosen = 0

pub live outline = @saved.value.outline
pub live situations = @saved.value.situations
pub live trials = @situations.map(situation => Trial(@outline, situation))

pub live situation_index = min(@chosen, @situations.size - 1)
pub live situation = @situations[@situation_index]
pub live trial = @trials[@situation_index]

// Goals are colored in the order of their ids, so that a goal keeps its color when it's moved.
live goal_ids = @outline.goals().map(goal => goal.id).sorted()

pub fn hue(goal: Int?) -> Int? { try @goal_ids.find(try goal) % 8 }

pub fn choose_situation(index: Int) { @chosen = index }
