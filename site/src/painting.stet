// A portrait in its gilt frame.
import ./costume { Costume }
import ./face { Face }
import ./figure { Figure }

// The children are drawn over the picture, in the same units as the figure.
pub view Painting(face: Face, costume: Costume, children: view() = view() {}, ...svg) {
  <svg viewBox="-150 -338 300 364" ...>
    <Framed face={face} costume={costume}/>
    children()
  </svg>
}

// The origin is the middle of the canvas's bottom edge.
pub view Framed(face: Face, costume: Costume) {
  <Backdrop/>
  <Figure face={face} costume={costume}/>
  <g fill="none">
    <rect x="-137" y="-325" width="274" height="338" stroke="#7a5416" stroke-width="26"/>
    <rect x="-137" y="-325" width="274" height="338" stroke="#d4a23c" stroke-width="21"/>
    <rect x="-143" y="-331" width="286" height="350" stroke="#f3d684" stroke-width="3"/>
    <rect
      x="-135"
      y="-323"
      width="270"
      height="334"
      stroke="#8f651c"
      stroke-width="5"
      stroke-dasharray="0 8"
      stroke-linecap="round"
    />
    <rect x="-128" y="-316" width="256" height="320" stroke="#f3d684" stroke-width="1.5"/>
  </g>
  for i, (x, y) in [(-137, -325), (137, -325), (-137, 13), (137, 13)] key i {
    <g transform="translate({x} {y})" fill="#ecc664" stroke="#7a5416" stroke-width="1.5">
      <rect x="-12" y="-12" width="24" height="24" rx="3"/>
      <path d="M0-9Q2-2 9 0Q2 2 0 9Q-2 2-9 0Q-2-2 0-9Z" fill="#c9952f"/>
    </g>
  }
}

// Every court portrait has a curtain, and a view of land that the family doesn't own.
view Backdrop() {
  <rect x="-125" y="-313" width="250" height="314" fill="#8fb0ad"/>
  <rect x="-125" y="-190" width="250" height="190" fill="#a9c0b0"/>
  <rect x="-125" y="-135" width="250" height="135" fill="#c9cfae"/>
  <path
    d="M52-236a13 13 0 0 1 20-14a17 17 0 0 1 32 2a10 10 0 0 1 12 12Z"
    fill="#e6ead8"
    opacity="0.8"
  />
  <path d="M84-84v-30h5v4h5v-4h5v12h12v24Z" fill="#74907f"/>
  <path d="M-125-70Q-60-104 10-74Q80-104 125-82V0H-125Z" fill="#7f9a7c"/>
  <path d="M-125-46Q-20-72 125-44V0H-125Z" fill="#587552"/>
  <path d="M-125-313H-20Q-50-200-108-150Q-92-80-100 0H-125Z" fill="#28484c"/>
  <path
    d="M-52-313Q-70-210-114-154M-88-313Q-94-220-120-158M-114-146Q-106-80-112 0"
    fill="none"
    stroke="#1a3336"
    stroke-width="5"
  />
  <path d="M-125-152Q-114-146-105-154" fill="none" stroke="#e0b040" stroke-width="5"/>
}
