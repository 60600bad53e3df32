<svg xmlns="http://www.w3.org/2000/svg" viewBox="-16 -16 32 32" stroke="#14101c" stroke-width="2.5" stroke-linejoin="round">
  <circle r="14" fill="#d81f52"/>
  <path d="M0-14A14 14 0 0 1 9.9 9.9L-3 2Z" fill="#ffb327"/>
</svg>
