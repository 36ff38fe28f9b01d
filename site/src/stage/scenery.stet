// The hall and its cardboard sets. The picture is 1380 by 580, and the stage runs from x = 0 to
// 1000.
import ../play/story { Setting }

pub view Hall() {
  <defs>
    <linearGradient id="folds" x2="36" gradientUnits="userSpaceOnUse" spreadMethod="repeat">
      <stop offset="0" stop-color="#6d0f22"/>
      <stop offset="0.55" stop-color="#b5253c"/>
      <stop offset="1" stop-color="#6d0f22"/>
    </linearGradient>
    <linearGradient id="boards" x2="0" y2="1">
      <stop offset="0" stop-color="#7d5233"/>
      <stop offset="1" stop-color="#b98450"/>
    </linearGradient>
  </defs>
  <rect x="-190" width="1380" height="580" fill="#15121f"/>
  <rect x="-190" y="280" width="1380" height="232" fill="#2a2230"/>
  <rect y="280" width="1000" height="232" fill="url(#boards)"/>
  <path
    d="M0 304H1000M0 332H1000M0 363H1000M0 397H1000M0 433H1000M0 471H1000"
    stroke="#0002"
    stroke-width="2"
  />
  <rect x="-190" y="512" width="1380" height="68" fill="#33283f"/>
  <rect x="-190" y="512" width="1380" height="16" fill="#3a2417"/>
  for x in [-105, 1105] { <text x={x} y="490" class="wing-sign">"WINGS"</text> }
}

pub view Backdrop(setting: Setting) {
  <g class="backdrop" key={setting} data-setting={setting.name}>
    match setting {
      :palace => <Palace/>
      :forest => <Forest/>
      :cave => <Cave/>
      :feast => <Feast/>
    }
  </g>
}

view Palace() {
  <rect width="1000" height="280" fill="#79b8dd"/>
  <circle
    cx="850"
    cy="100"
    r="38"
    fill="#ffd95a"
    stroke="#ffd95a"
    stroke-width="22"
    stroke-dasharray="6 14"
  />
  <path
    d="M120 110a24 24 0 0 1 32-24a32 32 0 0 1 58 2a20 20 0 0 1 12 36H134a14 14 0 0 1-14-14z"
    fill="#fff"
  />
  <path d="M0 280V220Q140 170 300 230T640 220T1000 205V280z" fill="#6aa85c"/>
  <path
    d="M300 280V150h34v20h32v-20h34v20h32v-20h34v20h68v-20h34v20h32v-20h34v20h32v-20h34V280z"
    fill="#c9c2d4"
  />
  for x in [255, 685] {
    <g transform="translate({x} 0)">
      <rect y="125" width="64" height="155" fill="#ddd6e6"/>
      <path d="M-10 127L32 66L74 127z" fill="#d9556b"/>
      <path d="M22 185v-22a10 10 0 0 1 20 0v22z" fill="#4b4263"/>
    </g>
  }
  <path d="M372 205h34M560 215h40M610 250h32M350 250h36" stroke="#a79fb8" stroke-width="9"/>
  <path d="M662 228l44-12l4 13l-44 12z" fill="#f3e7b8" opacity="0.85"/>
}

view Forest() {
  <rect width="1000" height="280" fill="#203f55"/>
  <path d="M730 0V70" stroke="#fff6" stroke-width="2"/>
  <path d="M736 68a38 38 0 1 0 26 58a31 31 0 0 1-26-58z" fill="#fbf0b4"/>
  for i in 0..9 {
    <path
      transform="translate({70 + i * 108} 280) scale({0.8 + F64(i * 7 % 4) * 0.12})"
      d="M-9 0v-26h-50l36-50h-24l30-44h-18l35-58l35 58h-18l30 44h-24l36 50h-50v26z"
      fill={if i % 2 == 0 { "#2d7256" } else { "#1f5a4a" }}
    />
  }
  for x in [130, 610, 880] {
    <path transform="translate({x} 280)" d="M-5 0v-14h10v14z" fill="#f4ead5"/>
    <path transform="translate({x} 280)" d="M-19-13a19 17 0 0 1 38 0z" fill="#dd4b4b"/>
  }
}

view Cave() {
  <rect width="1000" height="280" fill="#47375f"/>
  <path d="M190 280Q210 90 500 84T810 280z" fill="#261c3a"/>
  <path
    d="M0 0H1000V70l-50 80l-35-75l-45 50l-40-60l-60 40L700 60H300l-50 70l-35-60l-55 95l-40-90l-50 50L0 70z"
    fill="#63507f"
  />
  <path d="M40 280l45-85l35 60l25-35l35 60zM830 280l40-70l25 40l35-75l45 105z" fill="#63507f"/>
  <path d="M570 280q30-55 90-62t105 62z" fill="#e9b93d"/>
  for (x, y) in [(620, 262), (660, 240), (700, 262), (662, 268)] key (x, y) {
    <ellipse cx={x} cy={y} rx="11" ry="6" fill="#fff0a3"/>
  }
  <path d="M318 190q12-12 24 0q-12 8-24 0M354 190q12-12 24 0q-12 8-24 0" fill="#ffd95a"/>
}

view Feast() {
  <rect width="1000" height="280" fill="#dc9d5c"/>
  for x in [160, 340, 600, 780] {
    <path d="M{x} 215v-65a30 30 0 0 1 60 0v65z" fill="#35457c" stroke="#a9693a" stroke-width="8"/>
  }
  <path d="M0 72H1000" stroke="#fff8" stroke-width="3"/>
  for i in 0..20 {
    <path d="M{i * 50 + 5} 72h40l-20 38z" fill="hsl({i * 67} 70% 62%)"/>
  }
  <path d="M130 232H410V280H130zM590 232H870V280H590z" fill="#fbf3e4"/>
  <path d="M225 232v-22h14v-18h42v18h14v22z" fill="#f08bb0"/>
  <path d="M700 232l8-34h44l8 34z" fill="#7ccf6b"/>
}

pub view Curtains() {
  <path d="M-22 0H70Q66 130 16 205Q36 250 38 292H-22z" fill="url(#folds)"/>
  <path d="M1022 0H930Q934 130 984 205Q964 250 962 292H1022z" fill="url(#folds)"/>
  <path d="M-22 205H20M1022 205H980" stroke="#e7b94e" stroke-width="7" stroke-linecap="round"/>
  <path
    d="M-190 -4H1190V26{"q-57.5 40 -115 0".repeat(12)}z"
    fill="url(#folds)"
    stroke="#e7b94e"
    stroke-width="4"
  />
}

// The parents wince when there's a howl.
pub view Audience(is_wincing: Bool) {
  <g class="audience" class.wincing={is_wincing}>
    for i in 0..19 {
      <g transform="translate({i * 74 - 165} {566 + i * 7 % 3 * 6})">
        <path class="arms" d="M-30 24L-36 0L-20-8M30 24L36 0L20-8"/>
        <circle cy="-6" r={18 + i * 5 % 3 * 2}/>
        if i % 4 == 1 { <circle cy="-30" r="9"/> }
        <ellipse cy="36" rx="36" ry="24"/>
      </g>
    }
  </g>
}
