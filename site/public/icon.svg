<svg xmlns="http://www.w3.org/2000/svg" viewBox="0 0 32 32">
  <rect width="32" height="32" rx="7" fill="#8c1f2f"/>
  <path d="M7 7l15 15" stroke="#fffaf0" stroke-width="2.5" stroke-linecap="round"/>
  <path d="M21 21l4 4" stroke="#e9c078" stroke-width="5.5" stroke-linecap="round"/>
</svg>
