// The earlier outline, which the present one is compared with.
import ../rules/outline { Outline }
import ../rules/workspace { Workspace }
import ./bench

// The outline as it was before its last change, and one that the person chose to keep instead.
var previous: Outline? = none
var pinned: Outline? = none

// The ids of the lines in every outline that has been left, any of which may be compared again.
pub var past_ids = Set<Int>()

pub live is_pinned = @pinned is not none
pub live outline = if @is_pinned { @pinned } else { @previous }

pub fn before_change(next: Workspace) {
  if next.outline == bench.outline { return }
  @previous = bench.outline
  for line in bench.outline.lines { @past_ids.add(line.id) }
}

pub fn set_pinned(is_pinned: Bool) {
  @pinned = if is_pinned { @outline } else { none }
}

// A pinned outline stays.
pub fn forget_previous() { @previous = none }

pub fn forget() {
  @previous = none
  @pinned = none
}
