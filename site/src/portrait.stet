// A portrait starts as a true likeness, and is improved one feature at a time.
import ./face { Face, Feature, feature_count }

pub type Portrait {
  pub readonly truth: Face,
  pub readonly ideal: Face,
  pub readonly face: Face,
  pub readonly painted_count: Int,
}
  claim 0 <= @painted_count <= feature_count
  // No feature ever goes away from the suitor's taste, or past it.
  claim every feature: Feature {
    is_between(@face.level(feature), @truth.level(feature), @ideal.level(feature))
  }
  // The features that the painter hasn't reached are still true to life.
  claim every feature: Feature {
    Int(feature) <= @painted_count or @face.level(feature) == @truth.level(feature)
  }

spec fn is_between(level: Int, a: Int, b: Int) -> Bool { a <= level <= b or b <= level <= a }

pub fn Portrait.new(truth: Face, ideal: Face) -> Portrait {
  claim result.face == truth and result.truth == truth and result.ideal == ideal
  claim result.painted_count == 0

  Portrait { truth, ideal, face: truth, painted_count: 0 }
}

// The feature that is under the brush, or none once they are all painted.
pub fn Portrait.current(self) -> Feature? {
  claim every feature: Feature { (result == feature) == (Int(feature) == @painted_count) }

  Feature.all.get(@painted_count)
}

pub fn Portrait.is_painted(self, feature: Feature) -> Bool { Int(feature) < @painted_count }

pub fn Portrait.is_finished(self) -> Bool {
  claim result == every feature: Feature { Int(feature) < @painted_count }

  @painted_count == feature_count
}

// The face without the stroke that is under way.
pub fn Portrait.dry_face(self) -> Face {
  var dry = @face
  if @current() is some(feature) { dry.set(feature, @truth.level(feature)) }
  dry
}

// Whether the brush would still change anything.
pub fn Portrait.can_flatter(self) -> Bool {
  claim result == any feature: Feature {
    Int(feature) == @painted_count and @face.level(feature) != @ideal.level(feature)
  }

  feature = @current() else return false
  @face.level(feature) != @ideal.level(feature)
}

// How many touches a feature has had.
pub fn Portrait.flattery_of(self, feature: Feature) -> Int {
  (@face.level(feature) - @truth.level(feature)).abs()
}

pub fn Portrait.flattery(self) -> Int {
  claim result >= 0
  claim (result == 0) == (@face == @truth)
  claim result == Feature.all.sum(it => (@face.level(it) - @truth.level(it)).abs())

  Feature.all.sum(feature => @flattery_of(feature))
}

// Moves the current feature one step toward the suitor's taste, unless it's there already.
pub fn Portrait.touch(edit self) {
  claim identical(self, Portrait { ..old self, face: @face })
  claim every feature: Feature {
    Int(feature) == @painted_count or @face.level(feature) == old @face.level(feature)
  }

  claim @flattery() == old @flattery() + (if old @can_flatter() { 1 } else { 0 })

  feature = @current() else return
  level = @face.level(feature)
  wanted = @ideal.level(feature)
  if level < wanted { @face.set(feature, level + 1) }
  if level > wanted { @face.set(feature, level - 1) }
}

// Leaves the current feature as it is for good, and goes on to the next.
pub fn Portrait.move_on(edit self) {
  claim identical(self, Portrait { ..old self, painted_count: @painted_count })
  claim @painted_count == min(old @painted_count + 1, feature_count)

  if not @is_finished() { @painted_count += 1 }
}
