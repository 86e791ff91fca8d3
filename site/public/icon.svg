<svg xmlns="http://www.w3.org/2000/svg" viewBox="0 0 32 32">
  <rect width="32" height="32" rx="7" fill="#ec3a5c"/>
  <g fill="#ffe83d">
    <rect x="13" y="6" width="6" height="9" rx="1"/>
    <rect x="13" y="6" width="6" height="9" rx="1" transform="rotate(-42 16 25)"/>
    <rect x="13" y="6" width="6" height="9" rx="1" transform="rotate(42 16 25)"/>
  </g>
  <circle cx="16" cy="24" r="4.5" fill="#fff"/>
</svg>
