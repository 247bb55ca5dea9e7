// The parts of the harbor that have no people in them. The picture is 1200 wide and 320 high.
import ./costume { gold, linen }

const bright: List<Literal> = ["#c2453a", "#f3d684", "#1f7078", "#fbf5e6", "#c9699f"]
const swells: List<(Int, Literal)> = [(284, "#3c7c88"), (302, "#2d6878")]

pub view Sky() {
  <rect width="1200" height="320" fill="#a9cbcb"/>
  <rect y="80" width="1200" height="240" fill="#c6d8c4"/>
  <rect y="150" width="1200" height="170" fill="#efe0b4"/>
  <circle cx="90" cy="190" r="52" fill="#fbeebb" stroke="#f7d98a" stroke-width="10"/>
  for (x, y) in [(40, 62), (430, 44), (560, 110)] key x {
    <path
      d="M{x} {y}a18 18 0 0 1 28-18a24 24 0 0 1 44 2a14 14 0 0 1 18 16Z"
      fill={linen}
      opacity="0.8"
    />
  }
  <path
    d="M470 96q8-9 14 0q6-9 14 0M516 70q6-7 11 0q5-7 11 0"
    fill="none"
    stroke="#55706e"
    stroke-width="2"
  />
  <rect y="215" width="1200" height="105" fill="#4f8f96"/>
}

pub view Town() {
  <path d="M560 222Q700 130 860 120T1200 60V222Z" fill="#9db596"/>
  for i in 0..11 {
    height = 44 + i * 9 + i * 37 % 30
    <g transform="translate({620 + i * 54} {222 - height})">
      <rect width="50" height={height} fill={if i % 2 == 0 { "#e3d3b0" } else { "#d6c09c" }}/>
      <path d="M-4 0 25 {if i % 3 == 1 { -46 } else { -20 }} 54 0Z" fill="#c08a6c"/>
      <path d="M12 16v12M38 16v12M12 48v12M38 48v12" stroke="#a8946f" stroke-width="7"/>
    </g>
  }
  <path d="M590 220H1200V320H530Z" fill="#c4b494"/>
}

pub view Waves() {
  for (y, fill) in swells key y {
    <g class="swell" style.animation-delay="{-y * 70}ms" fill={fill}>
      for i in -1..10 { <path d="M{i * 60} {y}q30 16 60.5 0V320h-60.5Z"/> }
    </g>
  }
}

pub view Balustrade() {
  <g fill="#e9dcc0" stroke="#8d7a5c" stroke-width="2">
    <rect x="520" y="296" width="690" height="30" fill="#cbbb9a"/>
    <rect x="512" y="286" width="700" height="13" rx="3"/>
  </g>
  for i in 0..8 {
    <path d="M{528 + i * 84} 297q42 30 84 0q-42 12-84 0Z" fill="#1f7078"/>
    <circle cx={528 + i * 84} cy="298" r="5" fill={gold}/>
  }
}

// The children stand on the deck, whose middle is the origin.
pub view Galleon(children: view()) {
  <g stroke="#3a2418" stroke-width="2.2" stroke-linejoin="round">
    <path d="M-70 0V-206M70 0V-222M150-6 226-44" stroke="#6b4226" stroke-width="6"/>
    <path d="M70-218 222-42M-70-202-176-36" stroke-width="1"/>
    <path d="M-70-206l40 7-40 9ZM70-222l46 7-46 10Z" fill="#c2453a"/>
    <path d="M-124-182H-16Q6-136-12-92Q-66-108-120-92Q-104-136-124-182Z" fill={linen}/>
    <path d="M12-198H130Q156-146 134-92Q74-110 16-92Q34-146 12-198Z" fill={linen}/>
    <path d="M84-124C46-150 66-178 84-158C102-178 122-150 84-124Z" fill="#c2453a" stroke="none"/>
    children()
    <path d="M-186-36H-146V-4H146L184-18Q172 44 120 62H-136Q-178 36-186-36Z" fill="#7d4a2a"/>
    <path d="M-174 12H170" stroke={gold} stroke-width="5"/>
    for i in -2..=2 { <circle cx={i * 52} cy="30" r="6" fill="#3a2418"/> }
  </g>
}

// The ship at home, tied up at a wooden pier. A box of any shape shows the middle of its bottom
// edge.
pub view Mooring(...svg) {
  <svg viewBox="0 0 1200 320" preserveAspectRatio="xMidYMax slice" ...>
    <Sky/>
    <g transform="translate(600 240)"><Galleon>""</Galleon></g>
    <g transform="translate(0 -14)"><Waves/></g>
    <g transform="translate(600 -14)"><Waves/></g>
    <g fill="#6b4226" stroke="#3a2418" stroke-width="2.2" stroke-linejoin="round">
      <path d="M420 212Q390 280 340 278M770 228Q810 284 860 278" fill="none" stroke={linen}/>
      for x in [80, 340, 860, 1120] {
        <rect x={x - 11} y="262" width="22" height="50" rx="5"/>
        <path d="M{x - 12} 276h24m-24 6h24" stroke={linen} stroke-width="4"/>
      }
      <rect x="-5" y="304" width="1210" height="20"/>
    </g>
  </svg>
}

pub view Festivities() {
  <path d="M700 0Q950 60 1200 0" fill="none" stroke="#3a2418" stroke-width="1.5"/>
  for i in 1..16 {
    <path
      class="flag"
      d="M{689.0 + F64(i) * 31.25} {F64(i * (16 - i)) * 0.469}h22l-11 24Z"
      fill={bright[i % bright.size]}
    />
  }
  for i in 0..44 {
    <rect
      class="confetti"
      x={720 + i * 137 % 470}
      y="-14"
      width="7"
      height="10"
      fill={bright[i % bright.size]}
      style.animation-delay="{i * 373 % 3000}ms"
    />
  }
}
