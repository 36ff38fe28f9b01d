// The children in their costumes. Each is drawn with their feet at the origin, and their face at
// y = -92.
import ../play/cast { Actor }

table skin_of(actor: Actor) -> Literal {
  :narrator => "#c68c5e"
  :queen    => "#f6cfb0"
  :knight   => "#eab98f"
  :wizard   => "#8d5a3b"
  :dragon   => "#e2ad82"
  :tree     => "#f8d6bd"
}

// `mouth` is how wide the mouth is open, and `stride` is how far the legs are swung.
pub view Child(actor: Actor, mouth: F64, stride: F64, is_mic_open: Bool) {
  <ellipse rx="32" ry="8" fill="#0004"/>
  <path d="M-9-26L{-9.0 + stride} -3h-6M9-26L{9.0 - stride} -3h6" class="legs"/>
  <Body actor={actor}/>
  <circle cy="-92" r="23" fill={skin_of(actor)}/>
  <Hat actor={actor}/>
  <path d="M-8-95v3M8-95v3" stroke="#2a1a1f" stroke-width="5" stroke-linecap="round"/>
  if mouth > 0.0 {
    <ellipse class="mouth" cy="-80" rx={3.0 + mouth * 0.6} ry={mouth} fill="#5c1620"/>
  } else {
    <path
      d="M-6-82q6 5 12 0"
      fill="none"
      stroke="#5c1620"
      stroke-width="2.5"
      stroke-linecap="round"
    />
  }
  <path d="M23-94q2 14-9 16" fill="none" stroke="#1b1722" stroke-width="2.5"/>
  <circle class="mic" class.open={is_mic_open} cx="14" cy="-78" r="4.5"/>
}

view Body(actor: Actor) {
  match actor {
    :narrator => {
      <path d="M-27-100q-6 40 2 44h50q8-4 2-44z" fill="#241a24"/>
      <path d="M-16-72h32l8 50h-48z" fill="var(--actor)"/>
      <path d="M-24-58l24 6l24-6v24l-24 6l-24-6z" fill="#fffaf0" stroke="#7a3b2a" stroke-width="3"/>
      <path d="M0-52v24" stroke="#7a3b2a" stroke-width="2"/>
    }
    :queen => {
      <path d="M-25-102q-14 30-6 42h62q8-12-6-42z" fill="#d9822b"/>
      <path d="M-14-72h28l22 62h-72z" fill="var(--actor)"/>
      <path d="M-36-12h72M-14-68h28" stroke="#fff" stroke-width="8" stroke-linecap="round"/>
      <path d="M0-52v.1M0-38v.1" stroke="#ffe58a" stroke-width="7" stroke-linecap="round"/>
    }
    :knight => {
      <rect x="-22" y="-72" width="44" height="50" rx="4" fill="#c5ccd8"/>
      <path d="M31-36V-98M22-48h18" stroke="#eef2f8" stroke-width="6" stroke-linecap="round"/>
      <path
        d="M-36-64h36v22q-2 16-18 22q-16-6-18-22z"
        fill="var(--actor)"
        stroke="#fff"
        stroke-width="3"
      />
    }
    :wizard => {
      <path d="M-15-72h30l17 66h-64z" fill="var(--actor)"/>
      <path d="M-36-2V-96" stroke="#6b4526" stroke-width="5" stroke-linecap="round"/>
      <circle cx="-36" cy="-101" r="8" fill="#ffe58a"/>
      <path d="M-20-82q-2 34 20 46q22-12 20-46z" fill="#fff"/>
    }
    :dragon => {
      <path d="M14-24q34 6 46-26q-18 12-44-2z" fill="var(--actor)"/>
      <path d="M-16-62l-34-24l6 20l-10 8l32 14zM16-62l34-24l-6 20l10 8l-32 14z" fill="#a83220"/>
      <ellipse cy="-44" rx="25" ry="30" fill="var(--actor)"/>
      <ellipse cy="-40" rx="14" ry="20" fill="#ffdf94"/>
      <path d="M-24-108l-4-28l18 16zM24-108l4-28l-18 16z" fill="#fff4d6"/>
      <circle cy="-94" r="31" fill="var(--actor)"/>
    }
    :tree => {
      <path d="M-19-76h38l4 60h-46z" fill="#7b4f2c"/>
      <path
        d="M-16-50L-46-68M16-50L46-62"
        stroke="#7b4f2c"
        stroke-width="8"
        stroke-linecap="round"
      />
      for (x, y) in [(-26, -98), (26, -98), (-15, -122), (16, -122)] key (x, y) {
        <circle cx={x} cy={y} r="23" fill="var(--actor)"/>
      }
    }
  }
}

view Hat(actor: Actor) {
  match actor {
    :narrator => <path d="M-25-94a25 25 0 0 1 50 0q-16-4-25-15q-9 11-25 15z" fill="#241a24"/>
    :queen => <path d="M-21-106l-4-29l14 13l11-18l11 18l14-13l-4 29z" fill="#ffd23f"/>
    :knight => {
      <path d="M0-122q4-20 26-14q-12 4-16 16z" fill="var(--actor)"/>
      <path d="M-25-101a25 24 0 0 1 50 0h10v4h-70v-4z" fill="#d6dce6"/>
      <path
        d="M-12-110h.1M0-114h.1M12-110h.1"
        stroke="#6d7686"
        stroke-width="4"
        stroke-linecap="round"
      />
    }
    :wizard => {
      <path d="M-33-102l13-7l22-48l18 48l13 7z" fill="var(--actor)"/>
      <path d="M0-131l3 7h7l-6 5l2 7l-6-4l-6 4l2-7l-6-5h7z" fill="#ffe58a"/>
    }
    :dragon => <path d="M-18-108l5 8l4-11l5 9l4-11l4 11l5-9l4 11l5-8q-18-16-36 0z" fill="#fff"/>
    :tree => <path
      d="M-32-108h.1M8-132h.1M36-94h.1"
      stroke="#e2453c"
      stroke-width="11"
      stroke-linecap="round"
    />
  }
}
