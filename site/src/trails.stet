// Follows each tip from one moment to the next, and remembers where it has been.
import shading { Vec2 }
import ./tips { Spin }

// A path fades away over this many steps. Once its tip has gone it fades much sooner, or the brief
// tips that come and go at a broken front would scribble over the dish.
const memory = 3600
const afterlife = 200

// A tip that's found farther than this from the end of a trail is taken to be a new one.
const longest_jump: F32 = 5

// A trail gets a new point each time that its tip has moved this far.
const stride: F32 = 0.6

pub data Mark { at: Vec2, spin: Spin }

// A piece of a path. `freshness` falls from 1.0 to 0.0 as it ages.
pub data Segment { from: Vec2, to: Vec2, spin: Spin, freshness: F32 }

data Point { at: Vec2, step: Int }

// `mark` is where its tip was at the step `last_seen`.
data Trail { mark: Mark, last_seen: Int = 0, points: List<Point> = [] }

pub type Trails { followed: List<Trail> = [], ended: List<Trail> = [], now: Int = 0 }

pub fn Trails.new() -> Trails { Trails {} }

// Takes the tips that were found at this step.
pub fn Trails.follow(edit self, marks: [Mark], step: Int) {
  // No mark lingers after its tip has gone, and none is left out.
  claim identical(@marks(), marks)

  var unclaimed = replace(edit @followed, [])
  for mark in marks {
    var trail = take_nearest(edit unclaimed, mark) else Trail { mark }
    trail.extend_to(mark, step)
    @followed.push(trail)
  }

  @ended.append(unclaimed)
  @ended.retain(trail => step - trail.last_seen < afterlife)
  @now = step
}

// A spiral never changes its spin, which tells the two of a new pair apart however close they are.
fn take_nearest(edit trails: List<Trail>, mark: Mark) -> Trail? {
  var nearest: Int? = none, reach = longest_jump
  for k, trail in trails {
    distance = (trail.mark.at - mark.at).length()
    if trail.mark.spin == mark.spin and distance < reach { (nearest, reach) = (k, distance) }
  }

  trails.swap_remove(try nearest)
}

fn Trail.extend_to(edit self, mark: Mark, step: Int) {
  (@mark, @last_seen) = (mark, step)
  @points.retain(point => step - point.step < memory)
  if @points.last() is some(last) and (mark.at - last.at).length() < stride { return }
  @points.push(Point { at: mark.at, step })
}

pub fn Trails.marks(self) -> List<Mark> { @followed.map(trail => trail.mark) }

pub fn Trails.segments(self) -> List<Segment> {
  var segments = List<Segment>()
  for trail in @ended { trail.add_segments(edit segments, @now) }
  for trail in @followed { trail.add_segments(edit segments, @now) }
  segments
}

fn Trail.add_segments(self, edit segments: List<Segment>, now: Int) {
  presence = 1 - F32(now - @last_seen) / afterlife
  for k in 1..@points.size {
    (from, to) = (@points[k - 1], @points[k])
    freshness = min(presence, 1 - F32(now - to.step) / memory)
    segments.push(Segment { from: from.at, to: to.at, spin: @mark.spin, freshness })
  }
}
