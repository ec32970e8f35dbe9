<svg xmlns="http://www.w3.org/2000/svg" viewBox="0 0 32 32" fill="none" stroke-width="5" stroke-linecap="round">
  <rect width="32" height="32" rx="7" fill="#fbf4e4"/>
  <path d="M23 6c0 10-14 10-14 20" stroke="#2470cc"/>
  <path d="M9 6c0 10 14 10 14 20" stroke="#fbf4e4" stroke-width="9"/>
  <path d="M9 6c0 10 14 10 14 20" stroke="#cf4527"/>
</svg>
