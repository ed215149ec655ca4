<svg xmlns="http://www.w3.org/2000/svg" viewBox="0 0 32 32">
  <rect width="32" height="32" rx="6" fill="#1f5f6e"/>
  <path d="M3 8h12M17 16h12M3 24h12" stroke="#ecdfc3" stroke-width="3"/>
  <circle cx="16" cy="7.5" r="4.5" fill="#ffcb47"/>
  <path d="m16 11 5 5-5 5-5-5z" fill="#6fdcf2"/>
  <rect x="12" y="20.5" width="8" height="8" rx="1" fill="#ff8f85"/>
</svg>
