<svg xmlns="http://www.w3.org/2000/svg" viewBox="0 0 32 32">
  <path d="M16 1l13 7.5v15L16 31 3 23.5v-15z" fill="#f5a63c"/>
  <path d="M3 18q3.25-4 6.5 0t6.5 0 6.5 0 6.5 0v5.5L16 31 3 23.5z" fill="#1e7a86"/>
</svg>
