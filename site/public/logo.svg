<svg xmlns="http://www.w3.org/2000/svg" viewBox="0 0 32 32">
  <circle cx="10" cy="16" r="10" fill="#e58568"/>
  <circle cx="22" cy="16" r="10" fill="#4aa39d"/>
  <path d="M16 8a10 10 0 0 1 0 16a10 10 0 0 1 0-16" fill="#f9d98a"/>
</svg>
