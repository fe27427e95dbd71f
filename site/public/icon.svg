<svg xmlns="http://www.w3.org/2000/svg" viewBox="-16 -16 32 32">
  <rect x="-16" y="-16" width="32" height="32" rx="7" fill="#111a45"/>
  <path fill="#ffd479" transform="rotate(-35) scale(1.1)" d="M9 0L4-1.6Q3-7-5-12Q-1-5-2-1.6L-10-3L-6.5 0L-10 3L-2 1.6Q-1 5-5 12Q3 7 4 1.6Z"/>
</svg>
