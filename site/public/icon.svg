<svg xmlns="http://www.w3.org/2000/svg" viewBox="0 0 32 32">
  <rect width="32" height="32" rx="6" fill="#14314a"/>
  <path d="M0 25h32v1a6 6 0 0 1-6 6H6a6 6 0 0 1-6-6z" fill="#14859a"/>
  <path d="M10 4l5 7m3 6l2 6" stroke="#d99263" stroke-width="3" stroke-linecap="round"/>
  <path d="M14.5 10l2.5 5" stroke="#e02f3c" stroke-width="5" stroke-linecap="round"/>
  <circle cx="19" cy="18.5" r="2.3" fill="#ffd23f"/>
</svg>
