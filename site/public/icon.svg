<svg xmlns="http://www.w3.org/2000/svg" viewBox="0 0 32 32">
  <rect x="12" y="1" width="8" height="5" rx="1.5" fill="#17565c"/>
  <rect x="5" y="4" width="22" height="27" rx="5" fill="#17565c"/>
  <path d="M18 8l-8 11h5l-1 8 8-11h-5z" fill="#ffc83d"/>
</svg>
