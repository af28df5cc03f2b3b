<svg xmlns="http://www.w3.org/2000/svg" viewBox="0 0 32 32">
  <rect width="32" height="32" rx="6" fill="#17392d"/>
  <path d="M4 8h15v7H4zM21 8h7v7h-7zM4 18h8v7H4zM14 18h14v7H14z" fill="#e9c893"/>
</svg>
