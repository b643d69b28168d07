// Looks ahead for each tag in turn, and decides whether it has room.

import ../nametags { Options, Target }
import ./course { Course, Leg }
import ./geometry { Point }
import ./rect_index { RectIndex }
import ./track { Track }

// The courses of the tags that hold space, by their targets' indexes.
pub type Planner { options: Options, courses: List<Course?>, nearby: RectIndex }

pub data Plan {
  course: Course,
  // The more important tag that this one has to yield to, if there is one.
  rival: Int?,
}

data Contact { time: F64, rival: Int }

pub fn Planner.new(take empty: RectIndex, options: Options) -> Planner {
  Planner { options, courses: List.filled(empty.rects.size, none), nearby: empty }
}

pub fn Planner.plan(self, target: Target, offset: Point, track: Track) -> Plan {
  leg = Leg {
    from: 0.0,
    until: @options.look_ahead.float_seconds(),
    origin: target.position + offset,
    velocity: target.velocity,
  }

  course = Course(target.tag_size, [leg])
  neighbors = @nearby.overlapping(course.bounds.grown_by(@options.spacing))

  // It takes more room to gain a place than to keep one, so that tags don't flicker. A tag that has
  // its place keeps it until there's only just time to fade.
  if not track.has_place() {
    return Plan { course, rival: @first_contact(course, neighbors, @options.spacing)?.rival }
  }

  contact = @first_contact(course, neighbors, 0.0) else return Plan { course, rival: none }
  is_imminent = contact.time <= @options.fade_time.float_seconds()
  Plan { course, rival: if is_imminent { contact.rival } else { none } }
}

// Records that a tag holds space, which every tag that's planned later has to avoid.
pub fn Planner.reserve(edit self, index: Int, take course: Course) {
  @nearby.put(index, course.bounds)
  @courses[index] = course
}

fn Planner.first_contact(self, course: Course, rivals: [Int], margin: F64) -> Contact? {
  var first: Contact? = none
  for rival in rivals {
    theirs = @courses[rival] else continue
    time = course.first_contact(theirs, margin) else continue
    if first is some(earlier) and earlier.time <= time { continue }
    first = Contact { time, rival }
  }

  first
}
