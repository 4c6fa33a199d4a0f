<svg xmlns="http://www.w3.org/2000/svg" viewBox="0 0 32 32">
  <path fill="#ffc552" d="M16 1 31 12v19H1V12Z"/>
  <path fill="#241a26" d="M8 13h5v11h-2v7h-1v-7H8ZM19 13h5v11h-2v7h-1v-7h-2Z"/>
</svg>
