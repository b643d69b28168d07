// Judges what each tag chose to do in one frame, by the model in paths.tests.

import nametags { Options, Target, Tag, Rect, Side }
import ./paths { Path }

// Tags that come this close to just touching may count as meeting or not.
const rounding = 1e-6

// A tag's choice, and all that it was entitled to go by.
pub data Choice {
  target: Target,
  tag: Tag,
  options: Options,
  was_visible: Bool,
  // True if it was on show in the last frame, and not fading out.
  had_place: Bool,
  // Where it would be going if it kept to its route, with any pause lifted.
  kept: Path,
  // The more important tags that are showing, by their indexes. No others should matter.
  walls: Map<Int, Path>,
}

pub fn Choice.judge(self) {
  if @tag.status is :yielding_to(rival) {
    @check_is_in_way(rival)
    @check_has_no_room()
  }
}

fn Choice.look_ahead(self) -> F64 { @options.look_ahead.float_seconds() }

// How close a collision has to be before the tag gives up.
fn Choice.last_moment(self) -> F64 {
  if @had_place { min(@look_ahead(), @options.fade_time.float_seconds()) } else { @look_ahead() }
}

// How far it has to keep from more important tags.
fn Choice.margin(self) -> F64 {
  if @had_place { 0.0 } else { @options.spacing }
}

// A visible tag has room if its own route is clear, and a hidden one if any side is.
fn Choice.places(self) -> List<Path> {
  if @was_visible { return [@kept] }
  Side.all.map(side => Path.resting_on(side, @target, @options))
}

// A tag only yields to a more important one that it's about to meet.
fn Choice.check_is_in_way(self, rival: Int) {
  expect @walls.has(rival)
  expect @places().any(path => path.meets(@walls[rival], @last_moment(), @margin() + rounding))
}

fn Choice.is_clear(self, path: Path, until: F64, margin: F64) -> Bool {
  not @walls.any((_, wall) => path.meets(wall, until, margin))
}

fn Choice.check_has_no_room(self) {
  for path in @places() {
    expect not @is_clear(path, @last_moment(), @margin() + rounding)
  }
}
