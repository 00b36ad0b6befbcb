<svg xmlns="http://www.w3.org/2000/svg" viewBox="-16 -16 32 32">
  <circle r="15" fill="#ffd23f"/>
  <g fill="none" stroke="#14284b" stroke-width="1.6">
    <path id="seams" d="M0 0Q-3-8 2-15M-7 4.5Q-11-4-6-14"/>
    <use href="#seams" transform="rotate(120)"/>
    <use href="#seams" transform="rotate(240)"/>
  </g>
</svg>
