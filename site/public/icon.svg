<svg xmlns="http://www.w3.org/2000/svg" viewBox="0 0 32 32" stroke-width="4">
  <rect width="32" height="32" rx="6" fill="#14232a"/>
  <path d="M0 7h22M0 19h22" stroke="#f7d046"/>
  <path d="M10 13h22M10 25h22" stroke="#e9f0f6"/>
</svg>
