<svg xmlns="http://www.w3.org/2000/svg" viewBox="0 0 32 32">
  <rect width="32" height="32" rx="7" fill="#22303a"/>
  <rect x="7" y="23" width="18" height="5" rx="2" fill="#4f9fb0"/>
  <path d="M3 21h4l6-13M29 21h-4L19 8" fill="none" stroke="#ffc61a" stroke-width="3.5" stroke-linecap="round" stroke-linejoin="round"/>
</svg>
