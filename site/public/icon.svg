<svg xmlns="http://www.w3.org/2000/svg" viewBox="0 0 32 32" fill="none" stroke-width="3" stroke-linecap="round">
  <rect width="32" height="32" rx="7" fill="#211a2c"/>
  <path stroke="#ffcb6b" d="M5 9C16 9 16 6 27 6"/>
  <path stroke="#ff8a7a" d="M5 14C16 14 16 12 27 12"/>
  <path stroke="#d99bff" d="M5 19H27"/>
  <path stroke="#6fc7e8" d="M5 24C16 24 16 27 27 27"/>
</svg>
