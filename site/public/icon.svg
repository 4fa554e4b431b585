<svg xmlns="http://www.w3.org/2000/svg" viewBox="0 0 32 32">
  <rect width="32" height="32" rx="7" fill="#12263a"/>
  <path d="M6 11l10-2v14l10-4" fill="none" stroke="#6fe3ad" stroke-width="3" stroke-linecap="round" stroke-linejoin="round"/>
</svg>
