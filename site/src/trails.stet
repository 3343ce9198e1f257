// Follows each tip from one moment to the next, and remembers where it has been.
import shading { Vec2 }
import ./tips { Spin }

// A path fades away over this many steps. Once its tip has gone it fades much sooner, or the brief
// tips that come and go at a broken front would scribble over the dish.
const memory = 3600
const afterlife = 200

// A tip that's found farther than this from the end of a trail is taken to be a new one.
const longest_jump: F32 = 5

// But when a tip goes, its trail can pass to a new one that's as far away as this.
const longest_handover: F32 = 15

// A tip is new enough for that until its own trail is over this many steps old.
const oldest_heir = 30

// A trail gets a new point each time that its tip has moved this far.
const stride: F32 = 0.6

pub data Mark { at: Vec2, spin: Spin }

// A piece of a path. `freshness` falls from 1.0 to 0.0 as it ages.
pub data Segment { from: Vec2, to: Vec2, spin: Spin, freshness: F32 }

data Point { at: Vec2, step: Int }

// It began at the step `first_seen`, and `mark` is where its tip was at the step `last_seen`.
data Trail { mark: Mark, first_seen: Int, last_seen: Int = 0, points: List<Point> = [] }

pub type Trails { followed: List<Trail> = [], ended: List<Trail> = [], now: Int = 0 }

pub fn Trails.new() -> Trails { Trails {} }

// Whether a trail has no line yet, or leads on from one of these.
spec fn Trail.comes_from(self, trails: [Trail]) -> Bool {
  @points.size <= 1 or any before in trails { @leads_on_from(before) }
}

// Whether it's the same trail, with a tip of the same spin within 15 cells, and no other new point.
spec fn Trail.leads_on_from(self, before: Trail) -> Bool {
  @first_seen == before.first_seen
    and @mark.spin == before.mark.spin
    and (before.mark.at - @mark.at).length() <= 15
    and every point in @points {
      identical(point.at, @mark.at) or any earlier in before.points { identical(point, earlier) }
    }
}

spec fn Trail.is_among(self, trails: [Trail]) -> Bool {
  any trail in trails { identical(trail, self) }
}

// Takes the tips that were found at this step.
pub fn Trails.follow(edit self, marks: [Mark], step: Int) {
  // No mark lingers after its tip has gone, and none is left out.
  claim identical(@marks(), marks)

  // A path never passes to a tip of the other spin, or to one more than 15 cells away.
  claim every trail in @followed { trail.comes_from(old @followed) }

  var unclaimed = replace(edit @followed, [])
  for mark in marks {
    invariant every trail in @followed { trail.comes_from(old @followed) }
    invariant every trail in unclaimed { trail.is_among(old @followed) }

    var trail = take_nearest(edit unclaimed, mark) else Trail { mark, first_seen: step }
    trail.extend_to(mark, step)
    @followed.push(trail)
  }

  // A tip can show as several for a moment, and the one that lasts may not have the trail.
  unclaimed.sort_by(trail => trail.first_seen)
  for gone in take unclaimed {
    invariant every trail in @followed { trail.comes_from(old @followed) }

    @ended.push(pass_on(gone, edit @followed, step))
  }

  @ended.retain(trail => step - trail.last_seen < afterlife)
  @now = step
}

// A spiral never changes its spin, which tells the two of a new pair apart however close they are.
fn take_nearest(edit trails: List<Trail>, mark: Mark) -> Trail? {
  claim every trail in trails { trail.is_among(old trails) }
  claim if result is some(taken) {
    taken.is_among(old trails) and taken.mark.spin == mark.spin and taken.distance_to(mark) < 5
  }

  var nearest: Int? = none, reach = longest_jump
  for k, trail in trails {
    invariant reach <= 5
      and if nearest is some(at) {
        0 <= at < k and trails[at].mark.spin == mark.spin and trails[at].distance_to(mark) < 5
      }

    distance = trail.distance_to(mark)
    if trail.mark.spin == mark.spin and distance < reach { (nearest, reach) = (k, distance) }
  }

  trails.remove(try nearest)
}

// Gives a trail to the nearest tip that can take it, and returns whichever trail is left over.
fn pass_on(take trail: Trail, edit followed: List<Trail>, step: Int) -> Trail {
  heirs = List.filled_by(followed.size, k => k).filter(k => trail.can_pass_to(followed[k], step))
  nearest = heirs.min_by(k => trail.distance_to(followed[k].mark)) else return trail
  trail.extend_to(followed[nearest].mark, step)
  replace(edit followed[nearest], trail)
}

fn Trail.can_pass_to(self, heir: Trail, step: Int) -> Bool {
  heir.mark.spin == @mark.spin
    and @distance_to(heir.mark) <= longest_handover
    and heir.first_seen > @first_seen
    and step - heir.first_seen <= oldest_heir
}

fn Trail.distance_to(self, mark: Mark) -> F32 { (@mark.at - mark.at).length() }

fn Trail.extend_to(edit self, mark: Mark, step: Int) {
  claim identical(@mark, mark) and @first_seen == old @first_seen
  claim @points.size <= old @points.size + 1
  claim every point in @points {
    identical(point.at, mark.at) or any earlier in old @points { identical(point, earlier) }
  }

  (@mark, @last_seen) = (mark, step)
  @points.retain(point => step - point.step < memory)
  if @points.last() is some(last) and (mark.at - last.at).length() < stride { return }
  @points.push(Point { at: mark.at, step })
}

pub fn Trails.marks(self) -> List<Mark> { @followed.map(trail => trail.mark) }

pub fn Trails.segments(self) -> List<Segment> {
  var segments = List<Segment>()
  for trail in @ended { trail.add_segments(edit segments, @now) }
  for trail in @followed { trail.add_segments(edit segments, @now) }
  segments
}

fn Trail.add_segments(self, edit segments: List<Segment>, now: Int) {
  presence = 1 - F32(now - @last_seen) / afterlife
  for k in 1..@points.size {
    (from, to) = (@points[k - 1], @points[k])
    freshness = min(presence, 1 - F32(now - to.step) / memory)
    segments.push(Segment { from: from.at, to: to.at, spin: @mark.spin, freshness })
  }
}
