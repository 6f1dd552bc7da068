<svg xmlns="http://www.w3.org/2000/svg" viewBox="0 0 32 32">
  <rect width="32" height="32" rx="6" fill="#d9b482"/>
  <path d="M7 24 14 7 26 21Z" fill="none" stroke="#d93f2b" stroke-width="4" stroke-linejoin="round"/>
</svg>
