<svg xmlns="http://www.w3.org/2000/svg" viewBox="0 0 32 32">
  <rect width="32" height="32" rx="7" fill="#fcf9f1"/>
  <g fill="none" stroke-width="4" stroke-linecap="round">
    <path d="M6 7h20" stroke="#12965a"/>
    <path d="M6 18c6-5 10-4 20-4" stroke="#1677e0"/>
    <path d="M6 25h20" stroke="#e0402f"/>
  </g>
</svg>
