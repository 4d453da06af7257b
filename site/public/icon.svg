<svg xmlns="http://www.w3.org/2000/svg" viewBox="0 0 32 32">
  <rect width="32" height="32" rx="8" fill="#8a4b24"/>
  <path d="M9 9v14M13.7 9v14M18.3 9v14M23 9v14M6 20l20-8" stroke="#fff" stroke-width="2" stroke-linecap="round"/>
</svg>
