<svg xmlns="http://www.w3.org/2000/svg" viewBox="0 0 32 32">
  <rect width="32" height="32" rx="7" fill="#1d1a28"/>
  <path d="M9 6v20M23 6v20" stroke="#6d6584" stroke-width="3" stroke-linecap="round"/>
  <rect x="3" y="17" width="12" height="6" rx="2" fill="#f5c842"/>
  <rect x="17" y="8" width="12" height="6" rx="2" fill="#f57fb5"/>
</svg>
