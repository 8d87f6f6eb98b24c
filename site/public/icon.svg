<svg xmlns="http://www.w3.org/2000/svg" viewBox="0 0 32 32">
  <rect width="32" height="32" rx="7" fill="#7a3a32"/>
  <g fill="#ffd489" transform="rotate(-45 16 16)">
    <rect x="7" y="13.5" width="18" height="5"/>
    <circle cx="6.5" cy="13.3" r="3.3"/><circle cx="6.5" cy="18.7" r="3.3"/>
    <circle cx="25.5" cy="13.3" r="3.3"/><circle cx="25.5" cy="18.7" r="3.3"/>
  </g>
</svg>
