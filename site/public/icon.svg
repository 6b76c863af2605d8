<svg xmlns="http://www.w3.org/2000/svg" viewBox="0 0 64 64">
  <rect width="64" height="64" rx="14" fill="#56aebd"/>
  <path d="M32 7 55 55H9Z" fill="#f6c866" stroke="#5a3114" stroke-width="4" stroke-linejoin="round"/>
  <path d="m28 25 7-1 3 8-8 3-4-4ZM21 41l7-2 3 8-5 4-8-2ZM35 39l7-2 4 11-9 3Z" fill="#b5621f"/>
</svg>
