<svg xmlns="http://www.w3.org/2000/svg" viewBox="0 0 32 32" fill="none" stroke-width="2.5">
  <rect width="32" height="32" rx="7" fill="#1f6fb8"/>
  <path d="M2 8q7-4 14 0t14 1M2 16q7-4 14 0t14 1M2 24q7-4 14 0t14 1" stroke="#9fdcf2"/>
  <circle cx="17" cy="16.5" r="5" fill="#f4c46a"/>
</svg>
