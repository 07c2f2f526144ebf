<svg xmlns="http://www.w3.org/2000/svg" viewBox="0 0 100 100">
  <rect width="100" height="100" rx="18" fill="#d8d3c6"/>
  <path d="M38 17Q-2 52 72 84M62 17Q102 52 28 84M50 40v7" fill="none" stroke="#1f2f3a" stroke-width="11" stroke-linecap="round"/>
</svg>
