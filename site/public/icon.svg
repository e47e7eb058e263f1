<svg xmlns="http://www.w3.org/2000/svg" viewBox="0 0 32 32">
  <rect width="32" height="32" rx="7" fill="#74a9e8"/>
  <path d="M2 28 16 4l14 24Z" fill="#1f2747"/>
  <path d="M3 24a5 5 0 0 1 7-5 6 6 0 0 1 11-1 5 5 0 0 1 8 6Z" fill="#fff"/>
</svg>
