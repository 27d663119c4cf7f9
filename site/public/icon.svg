<svg xmlns="http://www.w3.org/2000/svg" viewBox="0 0 32 32">
  <rect width="32" height="32" rx="8" fill="#ffcf3d"/>
  <path d="M 7 22 H 14 L 23 11" fill="none" stroke="#1c1a14" stroke-width="3" stroke-linejoin="round"/>
  <circle cx="7" cy="22" r="3.5" fill="#1c1a14"/>
  <circle cx="23" cy="11" r="4" fill="#fff" stroke="#1c1a14" stroke-width="2.5"/>
</svg>
