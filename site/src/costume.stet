// Hats, hair and clothes. They tell people apart on the page, but no suitor notices them.

pub type Hat = tiara | beret | crown | bow | toque | bicorne | skullcap | bells | horns
pub type Hair = cropped | long | bun | curls | fur
pub type Collar = ruff | pearls | kerchief | bands

pub data Costume {
  hat: Hat,
  hair: Hair,
  collar: Collar,
  cloth: Literal,
  hair_color: Literal,
  skin: Literal = "#f0c6a0",
}

pub const gold: Literal = "#e0b040"
pub const linen: Literal = "#fbf5e6"

// A hat's origin is the top of the head, so it rides up with the brow.
pub view Headwear(costume: Costume) {
  match costume.hat {
    :tiara => {
      <path d="M-27 7-24-9-12-1 0-19 12-1 24-9 27 7Q0-3-27 7Z" fill={gold}/>
      <circle cy="-19" r="4" fill={linen}/>
    }
    :beret => {
      <path d="M-14-10C-30-42-62-38-76-18C-56-24-44-12-28-4Z" fill={linen}/>
      <path d="M-40 15C-68 4-36-20 6-20C52-20 66 4 40 13Q0-1-40 15Z" fill={costume.cloth}/>
      <circle cx="-22" cy="-3" r="5" fill={gold}/>
    }
    :crown => {
      <path d="M-31 9-38-24-18-9 0-31 18-9 38-24 31 9Q0 0-31 9Z" fill={gold}/>
      <circle cy="-7" r="4.5" fill={costume.cloth}/>
    }
    :bow => {
      <path d="M-12-2C-48-40-56 18-12-2C26-42 34 14-12-2Z" fill={costume.cloth}/>
      <circle cx="-12" cy="-3" r="6" fill={costume.cloth}/>
    }
    :toque => {
      <path d="M-30-4C-58-12-42-44-20-34C-12-50 14-50 20-34C42-44 58-12 30-4Z" fill={linen}/>
      <path d="M-32 11-30-7Q0-13 30-7L32 11Q0 3-32 11Z" fill={linen}/>
    }
    :bicorne => {
      <path d="M-72 16C-42 2-38-34 0-34S42 2 72 16Q0-2-72 16Z" fill="#262c40"/>
      <path d="M-52 7C-34-6-30-27 0-27S34-6 52 7" fill="none" stroke={gold}/>
      <circle cy="-10" r="6.5" fill="#c2453a"/>
    }
    :skullcap => <path d="M-28 7C-24-18 24-18 28 7Q0-1-28 7ZM0-12V-19" fill={costume.cloth}/>
    :bells => {
      <path d="M-14 4Q-16-24 2-38Q6-18 16 4Z" fill="#c2453a"/>
      <path
        d="M-38 16Q-44-8-66 0Q-40-40 0 4Q40-40 66 0Q44-8 38 16Q0-2-38 16Z"
        fill={costume.cloth}
      />
      for (x, y) in [(-67, 4), (3, -38), (67, 4)] key x {
        <circle cx={x} cy={y} r="5" fill={gold}/>
      }
    }
    :horns => {
      <path d="M-28 10C-30-12-40-22-56-24C-32-40-10-22-11 4Z" fill="#b59a6c"/>
      <path d="M28 10C30-12 40-22 56-24C32-40 10-22 11 4Z" fill="#b59a6c"/>
    }
  }
}

// The hair that hangs behind the head. `crown` is the height of its top above the eyes.
pub view BackHair(costume: Costume, crown: F64) {
  <g fill={costume.hair_color}>
    match costume.hair {
      :long => <path d="M-54 {46.0 - crown}C-56 {-crown - 24.0} 56 {-crown - 24.0} 54 {46.0 - crown}C54 20 70 50 52 70Q40 78 30 62H-30Q-44 84-58 70C-74 50-54 20-54 {46.0 - crown}Z"/>
      :bun => <circle cx="-38" cy={6.0 - crown} r="21"/>
      :curls => for (x, y) in [(-48, 38), (48, 38), (-43, 20), (43, 20), (-27, 6), (27, 6)] key x {
        <circle cx={x} cy={F64(y) - crown} r="13"/>
      }
      :fur => <path d="M-10 62Q-8 90 8 100Q10 84 22 62Z"/>
      :cropped => {}
    }
  </g>
}

// The hairline stays high, so that the brow can always be seen.
pub view Fringe(costume: Costume) {
  <path
    d="M-50 42C-52 8-28-5 0-5S52 8 49 42C44 24 28 14 10 9C-14 18-40 16-50 42Z"
    fill={costume.hair_color}
  />
}

// The origin is the middle of the picture's bottom edge.
pub view Clothes(costume: Costume) {
  <path d="M-84 2C-84-30-52-40-18-46H18C52-40 84-30 84 2Z" fill={costume.cloth}/>
  <path d="M-84 2C-84-30-52-40-18-46C-44-34-56-20-56 2Z" fill="#000" opacity="0.16" stroke="none"/>
  match costume.collar {
    :ruff => for step in [-4, 4, -3, 3, -2, 2, -1, 1, 0] {
      <ellipse cx={step * 10} cy={-33 - step * step / 2} rx="7" ry="11" fill={linen}/>
    }
    :pearls => {
      <path d="M-15-48-36-42Q0 6 36-42L15-48" fill={costume.skin}/>
      for step in -3..=3 {
        <circle cx={step * 7} cy={-30 - step * step} r="3.8" fill={linen} stroke-width="1.2"/>
      }
    }
    :kerchief => <path
      d="M-24-48Q0-38 24-48Q22-32 6-28L18-10 2-16-10-8-4-28Q-22-32-24-48Z"
      fill={linen}
    />
    :bands => <path
      d="M-20-49Q0-42 20-49V-39L2-35 14-10H2L0-32-2-10H-14L-2-35-20-39Z"
      fill={linen}
    />
  }
}
