<svg xmlns="http://www.w3.org/2000/svg" viewBox="0 0 32 32">
  <rect width="32" height="32" rx="7" fill="#1f4e6b"/>
  <path d="M8 9h16M8 23h11" stroke="#fff" stroke-width="2.5" stroke-linecap="round"/>
  <rect x="5" y="13" width="22" height="6" rx="1.5" fill="#ffe98a"/>
</svg>
