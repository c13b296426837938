<svg xmlns="http://www.w3.org/2000/svg" viewBox="0 0 32 32">
  <rect width="32" height="32" rx="7" fill="#1f6f8b"/>
  <path d="M6 7c1 13 4 16 10 16s9-3 10-16" fill="none" stroke="#fff" stroke-width="3.5" stroke-linecap="round"/>
  <circle cx="7" cy="13" r="4" fill="#f5b942"/>
</svg>
