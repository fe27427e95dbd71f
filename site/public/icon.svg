<svg xmlns="http://www.w3.org/2000/svg" viewBox="-17 -21 34 34" fill="#ffd479">
  <rect x="-17" y="-21" width="34" height="34" rx="7" fill="#111a45"/>
  <path d="M13-2L10-3Q8-5.5 5-3Q1-2-5 0L-14 0L-10 2L-13 5L-5 3Q4 6 9-1Z"/>
  <path d="M4 0Q7-8 1-11Q-4-14-11-15Q-7-11-7-9Q-4-7-4 0Z"/>
</svg>
