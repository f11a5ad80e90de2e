<svg xmlns="http://www.w3.org/2000/svg" viewBox="0 0 32 32">
  <rect width="32" height="32" rx="7" fill="#14424a"/>
  <circle cx="16" cy="9" r="5" fill="#ff6b5a"/>
  <g fill="#f3c35a"><circle cx="16" cy="18" r="2.5"/><circle cx="9" cy="25" r="2.5"/><circle cx="23" cy="25" r="2.5"/></g>
</svg>
