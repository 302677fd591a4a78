<svg xmlns="http://www.w3.org/2000/svg" viewBox="0 0 32 32">
  <rect width="32" height="32" rx="7" fill="#222850"/>
  <path d="M11 3h10l-3 7 5 13-7 7-7-7 5-13z" fill="#d9483b"/>
  <path d="M13.5 21h0M18.5 21h0" stroke="#fff" stroke-width="4" stroke-linecap="round"/>
</svg>
