<svg xmlns="http://www.w3.org/2000/svg" viewBox="0 0 32 32">
  <rect width="32" height="32" rx="7" fill="#11201f"/>
  <g fill="none" stroke="#ffc35c" stroke-width="2.4" stroke-linecap="round">
    <path d="M16 14v12M9.5 7.5a8.5 8.5 0 0 0 0 12M22.5 7.5a8.5 8.5 0 0 1 0 12"/>
    <circle cx="16" cy="13.5" r="1.8" fill="#ffc35c"/>
  </g>
</svg>
