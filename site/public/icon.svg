<svg xmlns="http://www.w3.org/2000/svg" viewBox="0 0 32 32">
  <rect width="32" height="32" rx="6" fill="#6b4a34"/>
  <path d="M7 26V7h18v18H15v-9h3" fill="none" stroke="#f3e7c9" stroke-width="4.5" stroke-linecap="round" stroke-linejoin="round"/>
</svg>
