// Draws a person from the shoulders up. Every size comes straight from the face's six levels.
import ./costume { BackHair, Clothes, Costume, Fringe, Headwear }
import ./face { Face, Feature, Level, top_level }

// A mood bends the mouth and the eyebrows, and changes the size of nothing.
pub table Mood | smile: F64 | worry: F64 {
  calm         | 7.0        | 0.0
  glad         | 13.0       | -1.0
  dismayed     | -7.0       | 6.0
}

// The size of a feature that is `smallest` at level 0 and `largest` at the top level.
fn size(level: Level, smallest: F64, largest: F64) -> F64 {
  smallest + (largest - smallest) * F64(level) / F64(top_level)
}

fn eye_height(face: Face) -> F64 { size(face.neck, 102.0, 168.0) }
fn crown_height(face: Face) -> F64 { size(face.brow, 42.0, 94.0) }
fn nose_tip(level: Level) -> F64 { size(level, 13.0, 86.0) }

// A point at the edge of a feature, where a brush can work without hiding it.
pub fn place_of(feature: Feature, face: Face) -> (F64, F64) {
  eye_line = -eye_height(face)
  match feature {
    :brow => (34.0, eye_line - crown_height(face) + 24.0)
    :eyes => (size(face.eyes, 30.0, 44.0), eye_line + 3.0)
    :nose => (nose_tip(face.nose), eye_line + 27.0)
    :ears => (size(face.ears, 55.0, 98.0), eye_line)
    :mouth => (size(face.mouth, 12.0, 40.0), eye_line + 49.0)
    :neck => (16.0, (eye_line + 20.0) / 2.0)
  }
}

// All busts have the same scale, so that they can be compared by eye.
pub view Bust(face: Face, costume: Costume, mood: Mood = :calm, ...svg) {
  <svg viewBox="-112 -308 224 308" ...><Figure face={face} costume={costume} mood={mood}/></svg>
}

// The origin is the middle of the bottom edge, and the figure looks a little to the right.
pub view Figure(face: Face, costume: Costume, mood: Mood = :calm) {
  live eye_line = -eye_height(face)
  live crown = crown_height(face)

  <g class="figure" fill={costume.skin}>
    <g transform="translate(0 {@eye_line})"><BackHair costume={costume} crown={@crown}/></g>
    <path class="neck" d="M-17-40Q-12-60-14 {@eye_line + 50.0}H14Q12-60 17-40Z"/>
    <Clothes costume={costume}/>
    <g transform="translate(0 {@eye_line})">
      <Ears level={face.ears}/>
      <Head crown={@crown}/>
      <g transform="translate(0 {-@crown})">
        <Fringe costume={costume}/>
        <Headwear costume={costume}/>
      </g>
      <Eyes level={face.eyes} mood={mood}/>
      <Mouth level={face.mouth} mood={mood}/>
      <Nose level={face.nose}/>
    </g>
  </g>
}

view Head(crown: F64) {
  <path
    class="brow"
    d="M-48 10V{42.0 - crown}C-48 {-crown - 14.0} 48 {-crown - 14.0} 48 {42.0 - crown}V10C52 52 34 70 6 70S-50 54-48 10Z"
  />
  <path
    class="shade"
    d="M-48 10V{42.0 - crown}Q-46 {14.0 - crown} -26 {6.0 - crown}C-42 {40.0 - crown} -46 52-6 69Q-50 60-48 10Z"
  />
  <ellipse class="blush" cx="-22" cy="28" rx="12" ry="8"/>
  <ellipse class="blush" cx="38" cy="29" rx="8" ry="7"/>
}

view Ears(level: Level) {
  live r = size(level, 7.0, 40.0)

  for side in [-1, 1] {
    <g transform="scale({side} 1) translate(45 4)">
      <path
        class="ears"
        d="M0 {-0.4 * @r}C{0.5 * @r} {-1.6 * @r} {2.0 * @r} {-0.8 * @r} {1.1 * @r} {0.4 * @r}Q{0.6 * @r} {1.2 * @r} 0 {0.7 * @r}Z"
      />
      <path
        class="crease"
        d="M{0.35 * @r} {-0.3 * @r}C{0.8 * @r} {-0.9 * @r} {1.3 * @r} {-0.3 * @r} {0.5 * @r} {0.45 * @r}"
      />
    </g>
  }
}

view Eyes(level: Level, mood: Mood) {
  live r = size(level, 3.5, 18.0)

  for (x, side) in [(-14, -1), (25, 1)] key x {
    <g transform="translate({x} 0)">
      <g class="lid">
        <ellipse class="eyes" rx={@r} ry={@r * 0.92} fill="#fffdf6"/>
        <circle class="pupil" cx={@r * 0.16} r={@r * 0.5 + 0.6}/>
        <circle class="glint" cx={@r * 0.32} cy={@r * -0.2} r={@r * 0.16}/>
      </g>
      <path
        class="eyebrow"
        transform="translate(0 {-@r - 5.0}) scale({side} 1)"
        d="M-9 {-mood.worry}Q1 {-5.0 + mood.worry * 0.5} 11 1"
      />
    </g>
  }
}

view Nose(level: Level) {
  live tip = nose_tip(level)
  live bulb = size(level, 4.0, 9.0)

  <path
    class="nose"
    d="M7 {18.0 - @bulb * 1.4}Q{@tip * 0.4 + 4.0} {30.0 - @bulb * 2.0} {@tip - @bulb} {32.0 - @bulb * 2.0}a{@bulb} {@bulb} 0 0 1 0 {@bulb * 2.0}Q{@tip * 0.4} 36 4 33"
  />
}

view Mouth(level: Level, mood: Mood) {
  live half = size(level, 5.0, 34.0)
  live bend = mood.smile * size(level, 0.4, 1.3)

  <g transform="translate(5 {49.0 - @bend * 0.35})">
    <path class="mouth" d="M{-@half} 0Q0 {@bend - 4.0} {@half} 0Q0 {@bend + 8.0} {-@half} 0Z"/>
    <path fill="none" d="M{-@half} 0Q0 {@bend} {@half} 0"/>
  </g>
}
