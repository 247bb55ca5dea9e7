// A face is six measurements, and these are all that a suitor goes by.

// The painter takes the features in this order.
pub type Feature = brow | eyes | nose | ears | mouth | neck

pub const feature_count = 6
pub const top_level = 100

// How large a feature is. An ordinary one is near the middle.
pub type Level = Int where 0 <= it <= top_level

pub data Face { brow: Level, eyes: Level, nose: Level, ears: Level, mouth: Level, neck: Level }

pub fn Face.uniform(level: Level) -> Face {
  Face { brow: level, eyes: level, nose: level, ears: level, mouth: level, neck: level }
}

pub fn Face.level(self, feature: Feature) -> Level {
  claim result == [@brow, @eyes, @nose, @ears, @mouth, @neck][Int(feature)]

  match feature {
    :brow => @brow
    :eyes => @eyes
    :nose => @nose
    :ears => @ears
    :mouth => @mouth
    :neck => @neck
  }
}

pub fn Face.set(edit self, feature: Feature, level: Level) {
  claim @level(feature) == level
  claim every other: Feature { other == feature or @level(other) == old @level(other) }

  match feature {
    :brow => @brow = level
    :eyes => @eyes = level
    :nose => @nose = level
    :ears => @ears = level
    :mouth => @mouth = level
    :neck => @neck = level
  }
}

// The gap is squared, so one glaring difference counts for more than several slight ones.
pub fn doubts_about(feature: Feature, a: Face, b: Face) -> Int {
  gap = a.level(feature) - b.level(feature)
  gap * gap
}

// How unlike two faces are, which is the square of the straight-line distance between them.
pub fn doubts(a: Face, b: Face) -> Int {
  claim result
    == square(a.brow - b.brow)
      + square(a.eyes - b.eyes)
      + square(a.nose - b.nose)
      + square(a.ears - b.ears)
      + square(a.mouth - b.mouth)
      + square(a.neck - b.neck)
  claim result >= 0
  claim (result == 0) == (a == b)

  Feature.all.sum(feature => doubts_about(feature, a, b))
}

spec fn square(n: Int) -> Int { n * n }
