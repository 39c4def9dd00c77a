<svg xmlns="http://www.w3.org/2000/svg" viewBox="0 0 32 32">
  <rect width="32" height="32" rx="7" fill="#211c18"/>
  <path d="M2 19Q16 9 30 19" fill="none" stroke="#f6efe2" stroke-width="2"/>
  <rect x="5" y="8" width="5" height="16" rx="1.5" fill="#e04a3c" transform="rotate(-20 7.5 16)"/>
  <rect x="22" y="8" width="5" height="16" rx="1.5" fill="#e04a3c" transform="rotate(20 24.5 16)"/>
</svg>
