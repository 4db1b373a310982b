// The words under the floor.
import ./forecast { what_comes_next }
import ./outline { Outline }
import ./replay { Replay }
import ./standing { interrupted_lines }

// Returns a few sentences on what the robot is doing at this second.
pub fn narrate(outline: Outline, played: Replay, second: Int) -> List<Text> {
  next = what_comes_next(outline, played, second)
  expired = played.frames[second].out_of_time().map(id => "“{outline.label(id)}” is out of time.")
  id = interrupted_lines(played, second).last() else return expired + [next]
  goal = outline.path_to(id)[0]
  place = if goal == id { "" } else { " in “{outline.label(goal)}”" }
  ["Interrupts “{outline.label(id)}”{place}.", next]
}
