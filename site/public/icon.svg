<svg xmlns="http://www.w3.org/2000/svg" viewBox="0 0 32 32">
  <rect width="32" height="32" rx="7" fill="#ecdfc3"/>
  <path d="M5 11h22M5 21h22" stroke="#b8432f" stroke-width="6" stroke-linecap="round"/>
  <path d="M11 5v22M21 5v22" stroke="#35599c" stroke-width="6" stroke-linecap="round"/>
  <path d="M7 11h8M17 21h8" stroke="#b8432f" stroke-width="6"/>
</svg>
