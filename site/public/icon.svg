<svg xmlns="http://www.w3.org/2000/svg" viewBox="0 0 32 32">
  <path d="M7 2h14l6 6v20a2 2 0 0 1-2 2H7a2 2 0 0 1-2-2V4a2 2 0 0 1 2-2z" fill="#5d2c3c"/>
  <circle cx="16" cy="21" r="7" fill="#ffc766"/>
  <path d="M5 23h22v5a2 2 0 0 1-2 2H7a2 2 0 0 1-2-2z" fill="#1c1412"/>
</svg>
