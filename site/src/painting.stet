// Her painting of a sunset, which starts as a pencil sketch and is colored with the player's light.
import colors
import ./rules/progress
import ./rules/rounds { Round }
import ./state/here
import ./state/visible

const bare_canvas = colors.rgb(255, 252, 244)

// The shapes go from back to front, so each one covers the lower edge of those before it.
table Shape   | round: Round | outline: Str {
  night       | :mulberry    | "M-9-9H329V90H-9Z"
  high_sky    | :rose        | "M-9 36Q30 22 74 31T160 27 246 33 329 22V120H-9Z"
  horizon     | :ember       | "M-9 62Q40 48 92 57T190 50 329 57V140H-9Z"
  sun_glow    | :orange      | "M-9 88Q50 78 104 76Q150 56 198 60T274 74Q300 77 329 82V140H-9Z"
  high_clouds | :rose        | "M196 15q22-9 50-4t44 1q-20 7-48 5t-46-2ZM36 13q20-6 44-1q-22 5-44 1Z"
  low_clouds  | :mulberry    | "M22 54q14-11 34-6q14-8 32 0q18-1 32 5q-48 7-98 1ZM236 46q14-8 30-3q18-3 34 3q-32 5-64 0Z"
  sun         | :honey       | "M170 102a26 26 0 1 1 52 0a26 26 0 1 1-52 0Z"
  far_hills   | :ochre       | "M-9 104Q28 84 62 98T128 104Q170 120 204 119Q240 116 270 101T329 100V160H-9Z"
  lake        | :orange      | "M60 134Q150 124 200 126T329 126V190H60Z"
  glitter     | :honey       | "M174 132q22-4 46 0q-22 4-46 0ZM182 140q16-4 32 0q-16 4-32 0ZM176 148q18-4 36 0q-18 4-36 0ZM190 156q9-3 18 0q-9 3-18 0Z"
  meadow      | :willow      | "M-9 124Q50 114 98 134T176 166Q250 172 329 148V209H-9Z"
  near_bank   | :moss        | "M-9 168Q60 156 130 182T329 184V209H-9Z"
  cypresses   | :moss        | "M34 172C18 146 28 104 40 72C50 104 62 146 46 172ZM62 172C52 154 58 128 67 106C75 128 82 154 72 172ZM284 198C275 180 281 158 288 140C294 158 300 180 292 198Z"
}

pub view Painting() {
  live painted = Round.all.count(round => progress.paint(visible.book, round) is not none)

  <svg
    class="painting"
    viewBox="0 0 320 200"
    role="img"
    aria-label="Her painting, with {@painted} of {Round.all.size} colors"
  >
    <g filter="url(#brushwork)">
      for shape in Shape.all {
        color = progress.paint(visible.book, shape.round)
        <path
          class={shape.name}
          class.bare={color is none}
          class.wanted={here.subject == :round(shape.round)}
          d={shape.outline}
          fill="{color else bare_canvas}"
        />
      }
    </g>
  </svg>
}

// Noise that roughens the edges, as a brush would. Draw it once, for all paintings to share.
pub view Brushwork() {
  <svg class="sr-only" aria-hidden="true">
    <filter id="brushwork">
      <feTurbulence type="fractalNoise" baseFrequency="0.04 0.22" numOctaves="2"/>
      <feDisplacementMap in="SourceGraphic" scale="4" xChannelSelector="R" yChannelSelector="G"/>
    </filter>
  </svg>
}
