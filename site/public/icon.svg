<svg xmlns="http://www.w3.org/2000/svg" viewBox="0 0 32 32" fill="none" stroke-linecap="round">
  <rect width="32" height="32" rx="7" fill="#1d1f4d"/>
  <path d="M6 16h17v3a8.5 8 0 0 1-17 0z" fill="#fdf4df"/>
  <path d="M23 18q5 0 4 3t-6 2" stroke="#fdf4df" stroke-width="2"/>
  <path d="M12 13c-3-4 3-4 0-8M18 13c-3-4 3-4 0-8" stroke="#f2c46d" stroke-width="2"/>
</svg>
