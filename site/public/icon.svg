<svg xmlns="http://www.w3.org/2000/svg" viewBox="-16 -16 32 32">
  <circle r="16" fill="#f4bf2a"/>
  <circle r="10" fill="none" stroke="#b5301f" stroke-width="1.5"/>
  <path d="M0 -10h0M9.5 -3.1h0M5.9 8.1h0M-5.9 8.1h0M-9.5 -3.1h0" stroke="#b5301f" stroke-width="7" stroke-linecap="round"/>
</svg>
