<svg xmlns="http://www.w3.org/2000/svg" viewBox="-30 -32 60 60">
  <rect x="-30" y="-32" width="60" height="60" rx="12" fill="#0f3d2e"/>
  <path d="M -24 8 V -3 L -16 -6 L -10 -18 H 10 L 16 -6 L 24 -3 V 8 Z" fill="#ffc933"/>
  <circle cx="-13" cy="9" r="6" fill="white"/>
  <circle cx="13" cy="9" r="6" fill="white"/>
</svg>
