<svg xmlns="http://www.w3.org/2000/svg" viewBox="-36 -48 74 74" stroke="#9c3848" stroke-width="2.5" stroke-linejoin="round">
  <ellipse cx="1" cy="-3" rx="26" ry="12" fill="#f6b5a2"/>
  <path d="M-32 0C-30 13-12 19 4 18C20 17 30 10 32 0Z" fill="#e1acab"/>
  <path d="M-61 0C-60-17-40-26-21-24C-7-23 2-12 3 0Z" fill="#f2c9c4" transform="translate(29 0) rotate(30)"/>
  <path d="M-15-8h0M-4-8h0" stroke="#22282b" stroke-width="7" stroke-linecap="round"/>
</svg>
