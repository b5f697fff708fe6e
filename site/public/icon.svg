<svg xmlns="http://www.w3.org/2000/svg" viewBox="0 0 16 16">
  <rect width="16" height="16" rx="3" fill="#0b2536"/>
  <g fill="none" stroke-width="3" stroke-dasharray="3.4 1">
    <path d="M2 6Q5 2 8 5T14 4" stroke="#fb9777"/>
    <path d="M2 12Q5 8 8 11T14 10" stroke="#6fe4fb"/>
  </g>
</svg>
