<svg xmlns="http://www.w3.org/2000/svg" viewBox="0 0 32 32">
  <rect width="32" height="32" rx="7" fill="#0d2c4a"/>
  <path d="M16 16 5 10M16 16 18 4M16 16 28 14M16 16 23 27M16 16 7 25" stroke="white" stroke-width="2.5" stroke-linecap="round"/>
  <circle cx="16" cy="16" r="5.5" fill="#ffc857"/>
</svg>
