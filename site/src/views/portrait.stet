// A squirrel's face, in its own fur and scarf.
import ../rules/squirrel { Squirrel }
import ../scene/coat { coat_of }

pub view Portrait(squirrel: Squirrel) {
  live fur = coat_of(squirrel).fur.for_markup()
  live scarf = coat_of(squirrel).scarf.for_markup()

  // A heavier squirrel has fuller cheeks.
  live cheeks = 11.0 + F64(squirrel.grams) / 36.0

  <svg class="portrait" viewBox="0 0 40 40" aria-hidden="true">
    <g fill="{@scarf}">
      <circle cx="20" cy="20" r="20" opacity="0.28"/>
      <path d="M8 31 Q20 28 32 31 L31 36.5 Q20 43 9 36.5 Z"/>
    </g>
    <g fill="{@fur}">
      <ellipse cx="10.5" cy="9.5" rx="4" ry="6"/>
      <ellipse cx="29.5" cy="9.5" rx="4" ry="6"/>
      <ellipse cx="20" cy="21.5" rx={@cheeks} ry="12.5"/>
    </g>
    <ellipse cx="20" cy="28" rx="8" ry="5.5" fill="#fff1d6"/>
    for x in [13.0, 27.0] key x.bits() {
      <ellipse cx={20.0 + (x - 20.0) * 1.36} cy="8" rx="1.8" ry="2.8" fill="#f0a898"/>
      <circle cx={x} cy="20" r="4" fill="#241812"/>
      <circle cx={x + 1.3} cy="18.6" r="1.3" fill="white"/>
    }
    <path d="M17.8 24.6 H22.2 L20 27.2 Z" fill="#d9736a"/>
    <path
      d="M17 29 Q18.6 30.4 20 28.4 Q21.4 30.4 23 29"
      fill="none"
      stroke="#241812"
      stroke-width="0.7"
    />
  </svg>
}
