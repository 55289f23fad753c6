<svg xmlns="http://www.w3.org/2000/svg" viewBox="-40 -64 86 86">
  <g transform="rotate(-10)">
    <path d="M26 -40 c21 -7 19 21 -5 21" fill="none" stroke="#4472cc" stroke-width="6"/>
    <path d="M-30 -48 h60 q-1 33 -18 39 v5 h-24 v-5 q-17 -6 -18 -39Z" fill="#4472cc"/>
  </g>
  <path d="M-37 8 H37 Q29 18 14 18 h-28 Q-29 18 -37 8Z" fill="#d9a938"/>
</svg>
