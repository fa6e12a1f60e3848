<svg xmlns="http://www.w3.org/2000/svg" viewBox="0 0 40 40">
  <rect width="40" height="40" rx="9" fill="#16345c"/>
  <circle cx="20" cy="17" r="8" fill="#dfe8f3"/>
  <circle cx="20" cy="17" r="2.5" fill="#16345c"/>
  <path d="M10.5 36V17a9.5 9.5 0 0 1 19 0v12" fill="none" stroke="#ff7a38" stroke-width="3.5" stroke-linecap="round"/>
</svg>
