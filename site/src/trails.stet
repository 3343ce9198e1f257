// Follows each tip from one moment to the next, and remembers where it has been.
import shading { Vec2 }
import ./tips { Spin }

// A path fades away over this many steps.
pub const memory = 2700

// A tip that's found farther than this from the end of a trail is taken to be a new one.
const longest_jump: F32 = 5

// A trail gets a new point each time that its tip has moved this far.
const stride: F32 = 0.6

pub data Mark { at: Vec2, spin: Spin }

// A piece of a path. `freshness` falls from 1.0 to 0.0 as it ages.
pub data Segment { from: Vec2, to: Vec2, spin: Spin, freshness: F32 }

// A tip that's being followed, and the place that its path has been laid up to.
data Head { mark: Mark, laid_to: Vec2 }

data Laid { from: Vec2, to: Vec2, spin: Spin, step: Int }

pub type Trails { heads: List<Head> = [], laid: List<Laid> = [], now: Int = 0 }

pub fn Trails.new() -> Trails { Trails {} }

// Takes the tips that were found at this step. A trail whose tip has gone ends where it is.
pub fn Trails.follow(edit self, marks: [Mark], step: Int) {
  // No mark lingers after its tip has gone, and none is left out.
  claim identical(@marks(), marks)

  var unclaimed = replace(edit @heads, [])
  for mark in marks {
    var laid_to = take_nearest(edit unclaimed, mark)?.laid_to else mark.at
    if (mark.at - laid_to).length() >= stride {
      @laid.push(Laid { from: laid_to, to: mark.at, spin: mark.spin, step })
      laid_to = mark.at
    }

    @heads.push(Head { mark, laid_to })
  }

  @laid.retain(piece => step - piece.step < memory)
  @now = step
}

// A spiral never changes its spin, which tells the two of a new pair apart however close they are.
fn take_nearest(edit heads: List<Head>, mark: Mark) -> Head? {
  var nearest: Int? = none, reach = longest_jump
  for k, head in heads {
    distance = (head.mark.at - mark.at).length()
    if head.mark.spin == mark.spin and distance < reach { (nearest, reach) = (k, distance) }
  }

  heads.swap_remove(try nearest)
}

pub fn Trails.marks(self) -> List<Mark> { @heads.map(head => head.mark) }

pub fn Trails.segments(self) -> List<Segment> {
  @laid.map(piece => Segment {
    from: piece.from,
    to: piece.to,
    spin: piece.spin,
    freshness: 1 - F32(@now - piece.step) / memory,
  })
}
