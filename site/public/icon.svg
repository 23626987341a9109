<svg xmlns="http://www.w3.org/2000/svg" viewBox="0 0 32 32">
  <rect width="32" height="32" rx="7" fill="#24508f"/>
  <circle cx="23" cy="9" r="5" fill="#ffd23f"/>
  <ellipse cx="15" cy="20" rx="11" ry="8" fill="#d99a3e" transform="rotate(-15 15 20)"/>
  <path d="M10 19h.1M16 17h.1M18 23h.1" stroke="#6b4630" stroke-width="2.4" stroke-linecap="round"/>
</svg>
