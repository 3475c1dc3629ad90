<svg xmlns="http://www.w3.org/2000/svg" viewBox="0 0 32 32">
  <rect width="32" height="32" rx="7" fill="#3f6b57"/>
  <path d="M3.5 15 8 8h16l4.5 7H26v9H6v-9z" fill="#f8f5ee"/>
  <path d="M8.5 17.5h3V24h-3zm12 0h3V24h-3z" fill="#3f6b57"/>
  <path d="M14 17h4v4h-4z" fill="#e9a23b"/>
</svg>
