<svg xmlns="http://www.w3.org/2000/svg" viewBox="0 0 32 32">
  <linearGradient id="a"><stop stop-color="#dd7310"/><stop offset=".5" stop-color="#f5a514"/><stop offset="1" stop-color="#fbeeb4"/></linearGradient>
  <path d="M3 17C2 9 10 3 18 4s13 8 11 16-9 9-15 8S4 23 3 17Z" fill="url(#a)" stroke="#8f4207"/>
</svg>
